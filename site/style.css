@import "stet/look";

@palette { color: #14557b }

:root { --font-heading: "Iowan Old Style", Charter, Georgia, serif }

.lobby { max-width: 28rem; padding-top: 12vh }
.lobby > hgroup { display: grid; justify-items: center; text-align: center }
.lobby > hgroup svg { width: 3rem; height: 3rem; color: var(--primary-text) }
.lobby-name { font: 600 1.75rem var(--font-heading); color: var(--foreground) }

.brand { font-family: var(--font-heading) }
.whoami { flex-wrap: nowrap; justify-content: space-between }
.whoami a { display: flex; gap: .6rem; align-items: center; color: inherit; text-decoration: none }
.whoami small { display: block; color: var(--muted-foreground) }
.short-form { max-width: 28rem }
.field-pair { display: grid; grid-template-columns: 1fr 1fr; gap: 1rem }

/* A standing has one color, on its badge and its hull. Amber is promised, and green is freed. */
:root { --promised: light-dark(#a85b00, #f3b04e); --freed: light-dark(#16724a, #5fd09a) }
.is-idle, .is-struck_out { --tint: light-dark(#566573, #a3b1bd) }
.is-booked { --tint: light-dark(#1763b0, #7db8f5) }
.is-kept { --tint: light-dark(#7047a8, #c0a2ee) }
.is-to_collect, .is-to_scrap { --tint: var(--promised) }
.is-overdue { --tint: light-dark(#b8282c, #f78f8f) }
.is-collected, .is-scrapped { --tint: var(--freed) }

.standing {
  width: fit-content; padding: .15em .65em; border-radius: 1em;
  font-size: .8rem; font-weight: 600; white-space: nowrap;
  color: var(--tint); background: color-mix(in srgb, var(--tint) 10%, transparent);
}
.hull { fill: color-mix(in srgb, var(--tint) 24%, var(--background)); stroke: var(--tint) }
.hull path { stroke-width: 1.25; stroke-linejoin: round; vector-effect: non-scaling-stroke }
.hull .waterline { stroke-dasharray: 3 3; opacity: .5 }
.model-summary { display: flex; flex-wrap: wrap; gap: 1.5rem 2.5rem; align-items: center }
.model-summary > .hull { width: 18rem; max-width: 100%; height: 4rem }
.model-summary > .stack { flex: 1 1 16rem; --gap: .6rem }
.outlook { font: 1.25rem var(--font-heading) }

.model-list { list-style: none; margin: 0; padding: 0 }
.model-list > li { display: flex; flex-wrap: wrap; gap: .5rem 1rem; align-items: center; padding-block: .7rem }
.model-list > li + li { border-top: 1px solid var(--border) }
.model-list .hull { flex: none; width: 3.5rem; height: 1.1rem }
.model-text { flex: 1 1 9rem; min-width: 0; overflow-wrap: anywhere }
.model-text a { font-weight: 600; color: inherit; text-decoration: none }
.model-text a:hover { text-decoration: underline }
.model-text small { display: block; color: var(--muted-foreground) }
.model-text .remark { font-style: italic }
.model-text b { font-weight: 500; color: var(--tint) }
.actions { margin-inline-start: auto; --gap: .4rem }

.choices { display: grid; grid-template-columns: 1fr 1fr; gap: .5rem; padding: 0; border: 0 }
.choices label { padding: .7rem; border: 1px solid var(--border); border-radius: var(--radius) }
.choices label:has(:checked) { border-color: var(--primary); background: var(--accent) }

.sign-in { width: 100%; max-width: 24rem; margin-inline: auto }
.signed-out { visibility: hidden }
.sign-in-again { width: 26rem; border: 0; background: none; box-shadow: none }
.sign-in-again[open] { display: grid; gap: 1rem }
.sign-in-again > .row { order: -1 }
.sign-in-again::backdrop { background: var(--background) }
fieldset[name=code] { display: contents }
