@import "stet/look";

@palette { color: #14557b }

:root { --font-heading: "Iowan Old Style", Charter, Georgia, serif }

.lobby { max-width: 28rem; padding-top: 12vh }
.lobby > hgroup { display: grid; justify-items: center; text-align: center }
.lobby > hgroup svg { width: 3rem; height: 3rem; color: var(--primary-text) }
.lobby-name { font: 600 1.75rem var(--font-heading); color: var(--foreground) }

.brand { font-family: var(--font-heading) }
.whoami { flex-wrap: nowrap; justify-content: space-between }
.whoami a { display: flex; gap: .6rem; align-items: center; color: inherit; text-decoration: none }
.whoami small { display: block; color: var(--muted-foreground) }
.short-form { max-width: 28rem }

.sign-in { width: 100%; max-width: 24rem; margin-inline: auto }
.signed-out { visibility: hidden }
.sign-in-again { width: 26rem; border: 0; background: none; box-shadow: none }
.sign-in-again[open] { display: grid; gap: 1rem }
.sign-in-again > .row { order: -1 }
.sign-in-again::backdrop { background: var(--background) }
fieldset[name=code] { display: contents }
