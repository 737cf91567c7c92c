@import "stet/look";

@palette { color: #1f6f6b; gray: warm }

:root {
  --font-heading: "Iowan Old Style", Charter, "Palatino Linotype", Georgia, serif;

  /* These differ in lightness as well as hue, for people who can't tell red from green. */
  --occupied: light-dark(#b3431a, #f08c54);
  --empty: light-dark(#62bdae, #2b7d73);
  --unchecked: light-dark(#e7e3dc, #34322f);
  --window: light-dark(#14524f, #8fe0d3);
  --opening: light-dark(#d99a06, #f2c14e);
  --job: light-dark(#1c3f9e, #a9c4ff);
  --option: light-dark(#7b3fb5, #c9a2f0);
}

.is-occupied { --status: var(--occupied) }
.is-empty { --status: var(--empty) }
.is-unchecked { --status: var(--unchecked) }

.finding { display: inline-flex; align-items: center; gap: .4em; white-space: nowrap }
.finding::before { content: ""; width: .8em; height: .8em; border-radius: .2em; background: var(--status) }
.finding.is-unchecked::before { box-shadow: inset 0 0 0 1px var(--input) }
.bat { width: 1.15em; height: 1.15em; flex: none; fill: currentColor }

/* These marks are only backgrounds, which a browser leaves off paper unless it's told. */
.finding::before, .window-key, .opening-key, .option-key, .job-key { print-color-adjust: exact }

main > .alert { max-width: none; margin-bottom: .75rem }
.list small { white-space: normal }
.list small.danger { color: var(--destructive) }
.titled small { display: block; color: var(--muted-foreground); font-weight: normal }
.pair { display: grid; grid-template-columns: 1fr 1fr; gap: 1rem }
.picker { display: grid; gap: .35rem }
.picker input { width: 100% }
.short-form { max-width: 30rem }
.short-form button + button { margin-inline-start: .75rem }  /* A kept draft's Discard */
.short-form .alert { align-items: center }

/* Unsent looks, above every screen */
.unsent-looks { max-width: none; border-radius: 0 }
.unsent-looks > div { min-width: 0; overflow-wrap: anywhere }
.unsent-looks ul { margin: .25rem 0; padding: 0; list-style: none }
.unsent-looks li { display: flex; align-items: baseline; gap: 1rem; padding-block: .2rem }
.unsent-looks li a { flex: none }
@media print { .unsent-looks { display: none } }

/* The list of bridges */
.year-cell { width: 36% }
.year-cell > div { width: 100%; padding-block: .45rem .2rem }
.key { margin-inline-start: .5rem; color: var(--muted-foreground); font-size: .9em }

/* A bridge */
.bridge-top { display: grid; grid-template-columns: repeat(auto-fit, minmax(min(24rem, 100%), 1fr)); align-items: start; gap: 2rem 3rem }
.import { width: 38rem }
.import .empty { padding-block: 1.25rem }
.import pre { text-align: start }
.merge { width: 34rem }
.merge :is(dl, dd, form > p) { margin: 0 }
.merge dt { color: var(--muted-foreground) }
.merge dd { font-weight: 600; overflow-wrap: anywhere }
.week-changes li { padding-block: .3rem }
.events li > div { min-width: 0; overflow-wrap: anywhere }
.hub-title { font-family: var(--font-heading); font-size: 1.35em }
.hub-line { display: flex; align-items: center; gap: .5em; width: 7.5em }
#reports { outline: none; scroll-margin-top: 5rem }

/* The wheel stays in sight while an option is picked further down. */
@media screen and (width >= 60rem) and (height >= 46rem) {
  .bridge-top > .stack { position: sticky; top: 4.5rem }
}

/* The planner, whose headings are also the key to the marks around the wheel. */
.planner { display: grid; grid-template-columns: minmax(0, 1fr); justify-items: start; gap: .5rem }
.planner > :is(.list, .alert, .job-length) { width: 100% }
.planner h2 { display: flex; align-items: center; gap: .6rem; margin-top: 1.25rem }
.planner .list:empty { display: none }
.planner li { flex-wrap: wrap }
.planner li > div { flex: 1 1 15rem }
.job-length {
  display: grid;
  grid-template-columns: 5.5rem 1fr;
  align-items: center;
  gap: .4rem 1rem;
  padding: 1rem;
  border-radius: var(--radius);
  background: var(--muted);
}
.job-length > label, .job-dates { grid-column: 1 / -1 }
.job-dates { display: flex; flex-wrap: wrap; gap: .4rem 1rem; margin-top: .4rem }
.job-dates label { flex: 1 1 9rem }
.job-dates small { width: 100%; color: var(--muted-foreground) }
.survey { display: contents }
.survey > :is(.list, .alert) { width: 100% }
.survey > .success { flex-wrap: wrap; align-items: center }
.survey > .success > span { flex: 1 1 15rem }
.survey-visit { display: block; color: var(--muted-foreground) }
.options li { align-items: start }
.options li:has([aria-pressed=true]) strong { color: var(--option) }
.window-key { width: 1.1rem; height: .4rem; border-radius: 1rem; background: var(--window) }
.opening-key { width: .7rem; height: .7rem; margin-inline: .2rem; border-radius: 50%; background: var(--opening) }
.option-key { width: 1.1rem; height: .5rem; background: repeating-linear-gradient(90deg, var(--option) 0 .3rem, transparent 0 .4rem) }
.option-arc { fill: none; stroke: var(--option); stroke-width: 9; stroke-dasharray: 5 2 }
.job-key { display: inline-block; width: 1.1rem; height: .65rem; background: var(--job) }
.job-arc { fill: none; stroke: var(--job); stroke-width: 12 }
.window-arc { fill: none; stroke: var(--window); stroke-width: 7; stroke-linecap: round }
.possible-arc { fill: none; stroke: var(--opening); stroke-width: 13; stroke-dasharray: 2 3 }
.opening-dot { fill: var(--opening); stroke: var(--background); stroke-width: 1.5 }

/* A visit, a job or a plan, whose parts line up from row to row. */
.entry { display: grid; grid-template-columns: 1fr 1fr 14rem }
.plans .entry { align-items: start }
#plans { scroll-margin-top: 5rem }
.entry > div { min-width: 0; overflow-wrap: anywhere }
.entry > .row { justify-content: end }
@media (width < 40rem) {
  .entry { grid-template-columns: 1fr auto }
  .entry > :nth-child(2) { grid-area: 2 / 1 / auto / -1 }
}

/* Reviews */
.sighting > div > p { margin: .2rem 0 0; overflow-wrap: anywhere }
.set-aside { white-space: nowrap; color: var(--muted-foreground) }
.review { width: 32rem }
.animal { --gap: .4em; margin-inline-end: 1rem }
.quote { margin: 0; padding-inline-start: .8rem; border-inline-start: 3px solid var(--border); white-space: pre-wrap; overflow-wrap: anywhere }

/* The report form's choices are large enough for a gloved thumb. */
.choices { display: grid; grid-template-columns: repeat(3, 1fr); gap: .5rem; margin: 0; padding: 0; border: 0 }
.choices legend { display: flex; align-items: center; gap: .4em; margin-bottom: .4rem; padding: 0 }
.choices label {
  display: grid;
  grid-template-columns: 1fr;
  align-content: start;
  justify-items: start;
  gap: .15rem;
  padding: .7rem;
  border: 1px solid var(--input);
  border-radius: var(--radius);
  cursor: pointer;
}
.choices label > * { grid-column: 1 }
.choices label:has(:checked) {
  border-color: var(--foreground);
  background: color-mix(in oklab, var(--status) 25%, var(--background));
}
.choices .field-error { grid-column: 1 / -1 }

/* Signing in */
.welcome {
  display: grid;
  grid-template-columns: repeat(auto-fit, minmax(min(20rem, 100%), 1fr));
  place-content: center;
  align-items: center;
  gap: 2rem 4rem;
  max-width: 56rem;
  min-height: 100dvh;
  margin-inline: auto;
  padding: 1.5rem;
}
.welcome h1 { font-size: 2.5rem; line-height: 1.1 }
.sign-in { width: 100%; max-width: 24rem; margin-inline: auto }
.signed-out { visibility: hidden }
.sign-in-again { width: 26rem; border: 0; background: none; box-shadow: none }
.sign-in-again[open] { display: grid; gap: 1rem }
.sign-in-again > .row { order: -1 }
.sign-in-again::backdrop { background: var(--background) }
