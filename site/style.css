@import "stet/look";

@palette { color: #14557b }

:root { --font-heading: "Iowan Old Style", Charter, Georgia, serif }

.lobby { max-width: 28rem; margin-inline: auto; padding: 12vh 1rem }
.lobby > hgroup { display: grid; justify-items: center; text-align: center }
.lobby > hgroup svg { width: 3rem; height: 3rem; color: var(--primary-text) }
.lobby-name { font: 600 1.75rem var(--font-heading); color: var(--foreground) }

.brand { font-family: var(--font-heading) }
.whoami { flex-wrap: nowrap; justify-content: space-between }
.whoami a { display: flex; gap: .6rem; align-items: center; color: inherit; text-decoration: none }
.whoami small { display: block; color: var(--muted-foreground) }
main section { border-top: 1px solid var(--border) }
dialog [role=combobox] { width: 100% }
.short-form { max-width: 28rem }
.import { width: 40rem }
.import textarea { min-height: 9rem; max-height: 45vh; font-family: monospace; white-space: pre }
.field-pair { display: grid; grid-template-columns: 1fr 1fr; gap: 1rem }

/* A standing has one color, on its badge and its hull. Amber is promised, and green is freed. */
:root { --promised: light-dark(#a85b00, #f3b04e); --freed: light-dark(#16724a, #5fd09a) }
.is-idle, .is-struck_out { --tint: light-dark(#566573, #a3b1bd) }
.is-booked { --tint: light-dark(#1763b0, #7db8f5) }
.is-kept { --tint: light-dark(#7047a8, #c0a2ee) }
.is-to_collect, .is-to_scrap, .is-promised { --tint: var(--promised) }
.is-overdue, .is-short, .too-late { --tint: light-dark(#b8282c, #f78f8f) }
.is-collected, .is-scrapped, .is-ready { --tint: var(--freed) }

.standing {
  width: fit-content; padding: .15em .65em; border-radius: 1em;
  font-size: .8rem; font-weight: 600; white-space: nowrap;
  color: var(--tint); background: color-mix(in srgb, var(--tint) 10%, transparent);
}
.hull { fill: color-mix(in srgb, var(--tint) 24%, var(--background)); stroke: var(--tint) }
.hull path { stroke-width: 1.25; stroke-linejoin: round; vector-effect: non-scaling-stroke }
.hull .waterline { stroke-dasharray: 3 3; opacity: .5 }
.model-summary { display: flex; flex-wrap: wrap; gap: 1.5rem 2.5rem; align-items: center }
.model-summary > .hull { width: 18rem; max-width: 100%; height: 4rem }
.model-summary > .stack { flex: 1 1 16rem; --gap: .6rem }
.outlook { font: 1.25rem var(--font-heading) }

.model-list, .needs { list-style: none; margin: 0; padding: 0 }
:is(.model-list, .needs) > li { display: flex; flex-wrap: wrap; gap: .5rem 1rem; align-items: center; padding-block: .7rem }
:is(.model-list, .needs) > li + li { border-top: 1px solid var(--border) }
.model-list .hull { flex: none; width: 3.5rem; height: 1.1rem }
.row-text { flex: 1 1 9rem; min-width: 0; overflow-wrap: anywhere }
.row-text a { font-weight: 600; color: inherit; text-decoration: none }
.row-text a:hover { text-decoration: underline }
.row-text small { display: block; color: var(--muted-foreground) }
.row-text .leave-by { font-weight: 600; color: var(--foreground) }
.row-text .remark { font-style: italic }
.row-text b { font-weight: 500; color: var(--tint) }
.actions { display: flex; justify-content: end; min-width: 7.5rem; margin-inline-start: auto; --gap: .4rem }

.gauge { display: grid; gap: 1.25rem }
.gauge dl { display: grid; grid-template-columns: repeat(auto-fit, minmax(8.5rem, 1fr)); gap: 1rem; margin: 0 }
.gauge dd { margin: 0; font-size: .85rem }
.gauge dt { display: flex; gap: .45rem; align-items: center; font-weight: 600; color: inherit }
.gauge dt::before { content: ""; width: .8rem; height: .8rem; border-radius: 2px; background: var(--fill) }
.gauge .needed dt::before { width: 3px; background: var(--foreground) }
.gauge .figure { font: 600 1.9rem/1.3 var(--font-heading); color: var(--tint) }
.gauge .freed { --tint: var(--freed); --fill: var(--freed) }
.gauge .promised {
  --tint: var(--promised);
  --fill: repeating-linear-gradient(-45deg, #d98a1c 0 3px, #f8dfb4 3px 7px);
}
.gauge .too-late { font-weight: 600; color: var(--tint) }
.gauge .missing { --fill: var(--border) }
.gauge-bar { position: relative; display: flex; height: 1.25rem; background: var(--border) }
.gauge-bar span { background: var(--fill); transition: width .4s }
.gauge-bar i { position: absolute; inset-block: -.35rem; width: 3px; background: var(--foreground) }

.calls { display: grid; gap: 1rem }
.calls > * { margin: 0 }
.call { display: grid; gap: .6rem }
.call > * { margin: 0; padding: 0 }
.call h3 { margin: 0; font: 600 1.2rem var(--font-heading) }
.call > header { display: flex; flex-wrap: wrap; gap: .5rem 1rem; align-items: start }
.call .model-list { margin-bottom: -.7rem; border-top: 1px solid var(--border) }
.call .note { padding: .5rem .75rem; border-radius: var(--radius); background: var(--muted) }
.note p { margin: 0; white-space: pre-line }
.file-columns { --column-width: 20rem; --gap: 2rem; padding-top: .75rem }
.contact { gap: .3rem 1.25rem }
.contact > * { display: inline-flex; gap: .4rem; align-items: center; overflow-wrap: anywhere }

.timeline { list-style: none; margin: 0; padding: 0 0 0 .3rem }
.timeline > li { position: relative; margin: 0; padding: 0 0 1rem 1.2rem; border-left: 2px solid var(--border) }
.timeline > li:last-child { border-color: transparent }
.timeline > li::before {
  content: ""; position: absolute; top: .35rem; left: -6px; width: 10px; height: 10px;
  border-radius: 50%; background: var(--tint, var(--primary));
}

.rack { display: grid; gap: .25rem; padding-top: .75rem }
.rack > .row-text { display: flex; gap: .75rem; align-items: baseline }

/* Each row of hulls is 5rem high, and the background draws a plank along the foot of each. */
.shelf {
  display: flex; flex-wrap: wrap; column-gap: .75rem; padding-inline: .75rem; min-width: 0;
  border-inline: 5px solid var(--border);
  background: repeating-linear-gradient(transparent 0 4.6rem, light-dark(#c9ad85, #6b5940) 4.6rem 5rem);
}
.shelf a {
  display: flex; flex-direction: column; justify-content: end;
  height: 5rem; max-width: 100%; padding-bottom: .35rem;
  font-size: .8rem; color: inherit; text-decoration: none;
}
.shelf small { line-height: 1.1; color: var(--tint) }
.shelf span { max-width: 100% }
.shelf .hull { display: block; width: 100%; height: 2.1rem; transition: translate .15s }
.shelf a:hover .hull { translate: 0 -2px }
.shelf .listed .hull { fill: var(--primary); stroke: var(--primary) }
.standing.listed { color: var(--primary-foreground); background: var(--primary) }

.choices { display: grid; grid-template-columns: 1fr 1fr; gap: .5rem; padding: 0; border: 0 }
.choices label { padding: .7rem; border: 1px solid var(--border); border-radius: var(--radius) }
.choices label:has(:checked) { border-color: var(--primary); background: var(--accent) }

.sign-in { width: 100%; max-width: 24rem; margin-inline: auto }
.signed-out { visibility: hidden }
.sign-in-again { width: 26rem; border: 0; background: none; box-shadow: none }
.sign-in-again[open] { display: grid; gap: 1rem }
.sign-in-again > .row { order: -1 }
.sign-in-again::backdrop { background: var(--background) }
fieldset[name=code] { display: contents }
