@import "stet/look";

/* Indigo ink on warm paper. Red is kept for dates that have no puzzle. */
@palette { color: #27468c; gray: warm }

:root {
  --radius: 6px;
  --font-heading: "Iowan Old Style", Charter, Georgia, "Liberation Serif", "Hiragino Mincho ProN", serif;
}

h1 { font-size: 2rem }
h2 { font-family: var(--font-heading); font-size: 1.35rem }

/* The frame */
.logo { width: 1.75rem; height: 1.75rem; flex: none; color: var(--foreground) }
.brand { font-family: var(--font-heading); font-size: 1.05rem; line-height: 1.1 }
.account-link { color: inherit; text-decoration: none; flex-wrap: nowrap; min-width: 0 }

.nameplate { align-items: baseline; padding-bottom: 0.6rem; border-bottom: 3px double var(--foreground) }
.nameplate p { color: var(--muted-foreground); font-family: var(--font-heading); font-style: italic }

.nameplate + .stats > div { padding-top: 0; border-top: 0 }
.list li { align-items: center }
.list a { color: inherit; font-weight: 600; text-decoration: none }
.list a:hover { text-decoration: underline }
.queue li, .to-check li, .unseen li { position: relative }
.queue a::after, .to-check a::after, .unseen a::after { content: ""; position: absolute; inset: 0 }
.notices { max-width: 40rem; border-color: var(--warning); background: var(--warning-soft) }
.notices h2 { margin: 0 }

/* Forms */
.hint { display: block; margin-top: 0.35rem; color: var(--muted-foreground) }
.field-name { display: block; margin-bottom: 0.4rem; font-weight: 500 }
.paper-form { max-width: 48rem }
.order-form { max-width: 60rem }
.short-form { max-width: 28rem }
.form-dialog { width: 32rem }

/* Difficulties */
.easy { --ink: var(--success); --tint: var(--success-soft) }
.medium { --ink: var(--primary-text); --tint: var(--selected) }
.hard { --ink: light-dark(#7b3fa0, #d2a8f0); --tint: light-dark(#f5edfb, #33233f) }
.difficulty { display: inline-flex; align-items: center; gap: 0.4em; white-space: nowrap }
.pips { display: inline-flex; gap: 2px }
.pips i { width: 0.55em; height: 0.55em; border: 1px solid var(--ink); print-color-adjust: exact }
.pips .on { background: var(--ink) }

/* Calendars */
.calendar { container-type: inline-size }
.calendar .weekdays, .calendar ol { display: grid; grid-template-columns: repeat(7, minmax(0, 1fr)); gap: 1px }
.calendar .weekdays { border-top: 3px double var(--foreground); font-size: 0.75rem; font-weight: 600; letter-spacing: 0.08em; text-transform: uppercase }
.calendar .weekdays span { padding: 0.5rem }
.calendar ol { margin: 0; padding: 1px; list-style: none }
.calendar li {
  position: relative;
  grid-column: var(--weekday);
  display: flex;
  flex-direction: column;
  gap: 0.25rem;
  min-height: 5rem;
  margin: 0;
  padding: 0.4rem;
  box-shadow: 0 0 0 1px var(--border);
  break-inside: avoid;
}
.calendar time { align-self: start; color: var(--muted-foreground); font-size: 0.8rem; white-space: nowrap }
.calendar [aria-current] time { padding-inline: 0.5em; border-radius: 1em; background: var(--foreground); color: var(--background) }

.ticket { position: relative; display: grid; padding: 0.35rem 0.5rem; border: 1px solid transparent; border-radius: 4px; font-size: 0.8rem }
.ticket strong { font-size: 1.05rem; font-variant-numeric: tabular-nums }
.ticket a { color: inherit; text-decoration: none }
.ticket a:hover { text-decoration: underline }
.ticket small, .swaps small { display: flex; align-items: center; gap: 0.3em; color: var(--muted-foreground); font-size: inherit }
.ticket small svg, .swaps small svg { width: 1em; height: 1em }
.ticket button { position: absolute; inset: 0 0 auto auto; color: var(--muted-foreground) }
.ticket-kind { max-width: 100%; overflow: hidden; font-weight: 600; text-overflow: ellipsis; white-space: nowrap }
.scheduled { color: inherit; text-decoration: none }
.month-bar h2 { margin: 0 }
.ticket.filled { background: var(--tint) }
.ticket.troubled { border-color: var(--warning); background: var(--warning-soft) }
.ticket.troubled small { color: inherit; font-weight: 600; overflow-wrap: anywhere }
.ticket.troubled button { position: static }
.ticket.pending { border: 1px dashed var(--ink) }
.ticket.dropped { --ink: var(--muted-foreground); background: var(--secondary); color: var(--muted-foreground) }
.ticket.unfilled {
  border-color: var(--destructive);
  background: repeating-linear-gradient(135deg, var(--destructive-soft) 0 6px, transparent 6px 12px);
}
.ticket.unfilled strong { color: var(--destructive) }
.ticket .chosen { color: var(--foreground); font-weight: 600 }
.calendar .choose { position: absolute; inset: 0 0.45rem auto auto; color: var(--muted-foreground) }
.calendar .pick + .choose { right: 1.6rem }
.pick { position: absolute; inset: 0.45rem 0.45rem auto auto; margin: 0 }
.calendar li:has(.pick:checked) { background: var(--selected); box-shadow: 0 0 0 1px var(--ring); z-index: 1 }
.usual-week { display: grid; grid-template-columns: repeat(auto-fit, minmax(6rem, 1fr)); gap: 0.75rem }
.level { background-color: var(--tint); color: var(--ink); border-color: color-mix(in oklab, var(--ink) 45%, transparent); font-weight: 500 }
.level.skipped { --tint: var(--background); --ink: var(--muted-foreground); border-style: dashed }
.calendar .level { width: 100%; min-width: 0 }
.note { white-space: pre-wrap; overflow-wrap: anywhere }

/* A year's calendar is many screens long. */
@media (width >= 60rem) {
  .pick-bar { position: sticky; top: 0; z-index: 2; padding-block: 0.5rem; background: var(--background) }
}

/* The pips stand in for the word, which screen readers still get. */
@container (width < 58rem) {
  .ticket .word, .ticket .prefix { font-size: 0 }
  .calendar .level { padding: 0; background-image: none; text-align: center }
}

@container (width < 42rem) {
  .calendar li { padding: 2px }
  .pick, .calendar .choose { position: static; align-self: center; order: 1 }
  .calendar .level { font-size: 0.62rem }
  .calendar .weekdays span { padding-inline: 2px }
  .ticket { justify-items: center; gap: 2px; padding: 0.3rem 0; font-size: 0.62rem }
  .ticket strong { font-size: 0.85rem; overflow-wrap: anywhere }
  .ticket.unfilled strong { font-size: 0.62rem }
  .ticket .difficulty { gap: 0; font-size: 0.8rem }
  .ticket small { text-align: center }
  .ticket small svg { display: none }
  .ticket button { position: static }
}

/* The editor's review of a run */
.verdict { display: flex; flex-wrap: wrap; align-items: center; gap: 1rem 2.5rem }
.verdict p { flex: 1 1 14rem; margin: 0 }
.tally { display: flex; gap: 2.5rem }
.verdict .tally { margin: 0 }
.tally > div { display: block }
.tally dd { margin: 0; font: 700 1.9rem/1.2 var(--font-heading) }

/* The map of Japan */
.japan-scroller { overflow-x: auto; contain: inline-size }
.japan {
  container-type: inline-size;
  display: grid;
  grid-template: repeat(11, 2.45rem) / repeat(12, minmax(0, 1fr));
  gap: 2px;
  min-width: 38rem;
  max-width: 48rem;
}
.japan .tile {
  display: grid;
  place-content: center;
  width: 100%;
  height: 100%;
  padding: 0;
  border-radius: 3px;
  background: var(--secondary);
  color: var(--muted-foreground);
  font-size: 1.45cqw;
  line-height: 1.25;
  text-align: center;
  print-color-adjust: exact;
}
.japan .tile b { font-size: 1.3em }
.japan button.tile:hover { outline: 2px solid var(--ring); outline-offset: -2px }
.japan .tile.served, .japan .tile.moving { background: color-mix(in oklab, var(--primary) 22%, var(--background)); color: var(--foreground) }
.japan .tile.moving { border: 1px dashed var(--primary-text) }
.japan .tile.covered { background: var(--primary); color: var(--primary-foreground) }

/* Signing in */
.doorstep { --gap: 1.5rem; max-width: 28rem; margin-inline: auto; padding: 10vh 1rem 2rem }
.doorstep h1 { font-size: 1.5rem }
.shell .masthead { display: none }
.masthead { display: grid; justify-items: center; gap: 0.5rem; text-align: center }
.masthead .logo { width: 3.5rem; height: 3.5rem }
.masthead strong { font: 700 2.1rem/1.2 var(--font-heading) }
.masthead small {
  width: 100%;
  padding-block: 0.35rem;
  border-top: 3px double var(--foreground);
  border-bottom: 1px solid var(--foreground);
  letter-spacing: 0.14em;
  text-transform: uppercase;
}
.signed-out { visibility: hidden }
.sign-in-again { width: 26rem; border: 0; background: none; box-shadow: none }
.sign-in-again[open] { display: grid; gap: 1rem }
.sign-in-again > .row { order: -1 }
.sign-in-again::backdrop { background: var(--background) }
