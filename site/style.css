@import "stet/look";

/* Indigo ink on warm paper. Red is kept for dates that have no puzzle. */
@palette { color: #27468c; gray: warm }

:root {
  --radius: 6px;
  --font-heading: "Iowan Old Style", Charter, Georgia, "Liberation Serif", "Hiragino Mincho ProN", serif;
}

h1 { font-size: 2rem }
h2 { font-size: 1.3rem }

/* The frame */
.logo { width: 1.75rem; height: 1.75rem; flex: none; color: var(--foreground) }
.brand { font-family: var(--font-heading); font-size: 1.05rem; line-height: 1.1 }
.account-link { color: inherit; text-decoration: none; flex-wrap: nowrap; min-width: 0 }

/* Forms */
.hint { display: block; margin-top: 0.35rem; color: var(--muted-foreground) }
.short-form { max-width: 28rem }
.form-dialog { width: 32rem }

/* Difficulties */
.easy { --ink: var(--success); --tint: var(--success-soft) }
.medium { --ink: var(--primary-text); --tint: var(--selected) }
.hard { --ink: light-dark(#7b3fa0, #d2a8f0); --tint: light-dark(#f5edfb, #33233f) }
.difficulty { display: inline-flex; align-items: center; gap: 0.4em; white-space: nowrap }
.pips { display: inline-flex; gap: 2px }
.pips i { width: 0.55em; height: 0.55em; border: 1px solid var(--ink); print-color-adjust: exact }
.pips .on { background: var(--ink) }

/* Signing in */
.doorstep { max-width: 30rem; padding-top: 10vh }
.masthead { display: grid; justify-items: center; gap: 0.5rem; text-align: center }
.masthead .logo { width: 3.5rem; height: 3.5rem }
.masthead strong { font: 700 2.1rem/1.2 var(--font-heading) }
.masthead small {
  width: 100%;
  padding-block: 0.35rem;
  border-top: 3px double var(--foreground);
  border-bottom: 1px solid var(--foreground);
  letter-spacing: 0.14em;
  text-transform: uppercase;
}
.signed-out { visibility: hidden }
.sign-in-again { width: 26rem; border: 0; background: none; box-shadow: none }
.sign-in-again[open] { display: grid; gap: 1rem }
.sign-in-again > .row { order: -1 }
.sign-in-again::backdrop { background: var(--background) }
fieldset[name=code] { display: contents }
