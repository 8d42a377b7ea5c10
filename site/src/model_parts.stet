// Small views of a model that several screens use.
import ../../share/status { Standing }

pub view StandingBadge(standing: Standing) {
  <span class="standing is-{standing.name}">{standing.label}</span>
}

// A hull seen from the side, with its bow to the right. It stretches to fill its box.
pub view Hull(standing: Standing) {
  <svg
    class="hull is-{standing.name}"
    viewBox="0 0 100 24"
    preserveAspectRatio="none"
    aria-hidden="true"
  >
    <path d="M1 4H78Q90 4 99 1Q95 8 92 15Q98 15 98 19T90 23H22Q12 23 10 14L2 12Z"/>
    <path class="waterline" d="M10 14H92"/>
  </svg>
}
