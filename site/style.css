@import "stet/look";

/* Pine needles on washi paper. Ochre always means a rest, and vermilion is the owner's seal. */
@palette { color: #3f6b4a; gray: warm }

:root {
  --font-heading: "Iowan Old Style", "Palatino Linotype", Palatino, "Hiragino Mincho ProN", "Yu Mincho", Georgia, serif;
  --background: light-dark(#faf8f2, #161713);
  --paper: light-dark(#f1ede0, #22241e);
  --rest: light-dark(#94620f, #e0b160);
  --moon: light-dark(#fffdf6, #2d3027);
  --bark: light-dark(#5a4433, #93765c);
  --seal: #b5402f;
}

/* The frame */
.seal { display: grid; place-items: center; width: 1.75rem; height: 1.75rem; border-radius: 5px; background: var(--seal); color: #fff }
.seal svg { color: inherit }
.brand { font-family: var(--font-heading); font-size: 1.1rem }
.me { display: flex; align-items: center; gap: .5rem; color: inherit; text-decoration: none }
.tab-icon { position: relative; display: flex }
.count { position: absolute; top: -.55rem; right: -.5rem; min-width: 1rem; padding-inline: .25rem; border-radius: 1rem; background: var(--seal); color: #fff; font-size: .68rem; font-weight: 600; line-height: 1rem; text-align: center }

/* On a tablet, the tabs need the room. A phone has them at the bottom. */
@media (40rem <= width < 60rem) {
  .brand .name, .me .wide-only { display: none }
}

.welcome { padding: 6vh 1rem }
.porch { padding-block: 8vh }
.sign-in { width: 100%; max-width: 24rem; margin-inline: auto }
.signed-out { visibility: hidden }
.sign-in-again { width: 26rem; border: 0; background: none; box-shadow: none }
.sign-in-again[open] { display: grid; gap: 1rem }
.sign-in-again > .row { order: -1 }
.sign-in-again::backdrop { background: var(--background) }

/* Parts that several screens use */
.cards { display: grid; gap: 1rem; grid-template-columns: repeat(auto-fill, minmax(min(17rem, 100%), 1fr)) }
.card.stack > :is(header, footer) { margin: 0 }
.row > hgroup > p { margin: 0 }
.toast { overflow-wrap: anywhere }
.toast button { flex: none }
.written { white-space: pre-line; overflow-wrap: anywhere }
.facts { display: flex; flex-wrap: wrap; gap: .5rem 2rem; margin: 0 }
.facts dt { color: var(--muted-foreground); font-size: .8rem }
.facts dd { margin: 0; font-weight: 500 }

/* Jobs */
.tint-scissors { --tint: light-dark(#3f6b4a, #8fc29b) }
.tint-shovel { --tint: light-dark(#8a4f2d, #dba383) }
.tint-wire { --tint: light-dark(#5b5f97, #aeb2e8) }
.tint-leaf { --tint: light-dark(#a83f52, #ee9aa8) }
.tint-sprout { --tint: light-dark(#667a14, #bdd16a) }
.tint-water { --tint: light-dark(#26718a, #82c5dc) }
.job-mark { display: inline-grid; flex: none; place-items: center; width: 2.25rem; height: 2.25rem; border-radius: 50%; color: var(--tint); background: color-mix(in srgb, var(--tint) 14%, transparent) }
.labeled { display: flex; align-items: center; gap: .5rem }
.labeled svg { flex: none; color: var(--tint, inherit) }
.job-card { align-content: start }
.month-strip { display: grid; grid-template-columns: repeat(12, 1fr); gap: 2px; font-size: .72rem; line-height: 1.6rem; text-align: center }
.month-strip span { border-radius: 3px; background: var(--paper); color: var(--muted-foreground) }
.month-strip .suits { background: var(--tint); color: var(--background); font-weight: 600 }
.own-trees { margin: 0; overflow-wrap: anywhere }
.aside { margin-inline-end: auto }
.retired { opacity: .65 }
.wide-dialog { width: min(36rem, 100%) }

/* A row of choices, each a label around a checkbox or a radio button that fills it unseen */
.choices { display: flex; flex-wrap: wrap; gap: .375rem }
.choices.months { display: grid; grid-template-columns: repeat(6, 1fr) }
.choices label { position: relative; display: flex; align-items: center; justify-content: center; min-height: 2.5rem; padding: .25rem .5rem; border: 1px solid var(--border); border-radius: var(--radius); font-weight: 400 }
.choices input { position: absolute; inset: 0; width: 100%; height: 100%; margin: 0; opacity: 0; cursor: pointer }
.choices label:has(:checked) { border-color: var(--primary); box-shadow: 0 0 0 1px var(--primary); font-weight: 600 }
.choices.months label:has(:checked) { background: var(--primary); color: var(--primary-foreground) }
.choices label:has(:focus-visible) { outline: 2px solid var(--ring); outline-offset: 2px }
.pairs { display: grid; gap: 1rem; grid-template-columns: repeat(auto-fill, minmax(min(13rem, 100%), 1fr)) }
.pairs.tight { row-gap: .5rem }

/* Trees */
.alcove { aspect-ratio: 3 / 2; padding: .75rem .75rem .25rem; border-radius: var(--radius); background: radial-gradient(circle closest-side at 50% 48%, var(--moon) 88%, var(--paper) 89%); overflow: hidden }
.tree-card { position: relative; display: grid; grid-template-columns: minmax(0, 1fr); align-content: start; gap: .75rem }
.tree-card > * { margin: 0 }
.tree-card:hover { border-color: var(--primary) }
.tree-card h2 { font-family: var(--font-heading); font-size: 1.25rem; overflow-wrap: anywhere }
.tree-card h2 a { color: inherit; text-decoration: none }
.tree-card h2 a::after { content: ""; position: absolute; inset: 0 }
.next-jobs { display: grid; gap: .25rem; margin: 0; padding: .75rem 0 0; border-top: 1px solid var(--border); list-style: none; font-size: .9rem }

/* A row is the same size with a button or a date, and the window doesn't follow one that moves. */
.next-jobs li { display: grid; grid-template: minmax(2.75rem, auto) / auto minmax(0, 1fr) 2.75rem 4rem; align-items: center; column-gap: .5rem; margin: 0; overflow-wrap: anywhere; overflow-anchor: none }
.next-jobs li::before { content: ""; width: .5rem; height: .5rem; border-radius: 50%; background: var(--tint) }
.next-jobs .end { justify-self: end; white-space: nowrap }
.next-jobs .end.muted { grid-column: span 2 }
.next-jobs button { position: relative; height: 2.75rem; padding: 0; touch-action: manipulation }
.next-jobs .warning { grid-column: 2 / -1; display: flex; gap: .375rem }
.next-jobs .warning svg { flex: none; margin-top: .1rem }
.next-jobs strong { color: var(--primary-text) }
.rest-status { display: grid; align-content: start; gap: .375rem; min-height: 2.125rem }
.rest-status p { display: flex; align-items: center; gap: .375rem; margin: 0 }
.rest-status small { margin-inline-start: auto; color: var(--muted-foreground); white-space: nowrap }
.rest-status progress { width: 100%; height: .3rem }
.rest-status progress::-webkit-progress-value { background: var(--rest) }
.rest-status progress::-moz-progress-bar { background: var(--rest) }
.resting { color: var(--rest) }
.rested { color: var(--primary-text) }
.portrait { display: grid; grid-template-columns: minmax(0, 21rem) minmax(0, 1fr); align-items: center; gap: 1rem 2rem }
.portrait h1 { font-size: 2.125rem; overflow-wrap: anywhere }
.portrait .stack { --gap: .625rem }
.portrait .rest-status { max-width: 26rem; min-height: 0; font-size: 1.05rem }

/* A tree's jobs */
.job-row { display: grid; grid-template: "what strip when act" auto / 17rem minmax(0, 1fr) 9.5rem 5.5rem; align-items: center; column-gap: 1.25rem; padding-block: .75rem; border-top: 1px solid var(--border) }
.job-row.scale { padding-block: 0 .25rem; border: 0 }
.job-row .what { grid-area: what; display: flex; align-items: center; gap: .75rem }
.job-row .what > button { flex: none; margin-inline-start: auto }
.job-row .own { display: inline-block; color: var(--foreground); font-weight: 600 }
.own-choice { padding-top: .75rem; border-top: 1px solid var(--border) }
.job-row .strip { grid-area: strip }
.job-row .when { grid-area: when }
.job-row h3 { margin: 0; font-size: 1rem; overflow-wrap: anywhere }
.job-row small { display: block; color: var(--muted-foreground) }
.job-row.today .when strong { color: var(--primary-text) }
.delays { display: grid; gap: .25rem; margin: 0; padding: .5rem .75rem; border-radius: var(--radius); background: color-mix(in srgb, var(--rest) 13%, transparent); list-style: none }
.delays li { display: flex; gap: .5rem; margin: 0 }
.delays svg { flex: none; margin-top: .15rem; color: var(--rest) }
.job-row .delays { grid-column: 2 / -1; margin-top: .375rem; font-size: .9rem }

/* A job that isn't suggested today still has its warnings, but they don't compete for attention. */
.job-row:not(.today) .delays { padding: 0; background: none; color: var(--muted-foreground); font-size: .82rem }

@media (width < 60rem) {
  .job-row { grid-template: "what what" auto "strip strip" auto "when act" auto / minmax(0, 1fr) auto; row-gap: .5rem }
  .job-row.scale { row-gap: 0 }
  .job-row .delays { grid-column: 1 / -1; margin: 0 }
}

@media (width < 44rem) {
  .portrait { grid-template-columns: minmax(0, 1fr) }
}

/* Recording work */
.job-row > button { grid-area: act }
.job-row > .ghost { box-shadow: inset 0 0 0 1px var(--border) }
.consequences { display: grid; gap: .625rem }
.consequences > p, .too-soon { display: flex; gap: .5rem; margin: 0 }
.consequences > p svg { flex: none; margin-top: .15rem; color: var(--rest) }
p.too-soon > svg:first-child { flex: none; margin-top: .15rem; color: inherit }
.clashes { display: grid; gap: .25rem; margin: 0; padding: .5rem .75rem; border-inline-start: 3px solid var(--seal); background: color-mix(in srgb, var(--seal) 9%, transparent); list-style: none }
.clashes li { margin: 0 }
.journal > li { align-items: start; column-gap: .75rem }
.journal p { margin: .25rem 0 0 }
.recorded-on { display: block; color: var(--muted-foreground) }
.crossed-out :is(strong, p) { color: var(--muted-foreground); text-decoration: line-through }
.crossed-out .job-mark { filter: grayscale(1); opacity: .6 }

/* Approvals */
.approvals { display: grid; align-items: start; gap: 1rem; grid-template-columns: repeat(auto-fit, minmax(min(28rem, 100%), 1fr)) }
.approval { --gap: .75rem }
.approval > header { flex-wrap: nowrap; align-items: start }
.approval > header .badge { flex: none }
.approval > p { margin: 0 }
.approval > footer { justify-content: start; padding: 0 }
.approval form { max-width: none; gap: .75rem }
.approval blockquote { margin: 0; padding: 0; border: 0; color: inherit; font-family: var(--font-heading); font-size: 1.1rem }
.approval h3 { font-size: 1rem }
.approval textarea { width: 100%; max-width: none; min-height: 0 }

@media (width < 30rem) {
  .approval > header { flex-wrap: wrap }
  .approval > header hgroup { flex-basis: 75% }
  .approval > header .badge { margin-inline-start: 0 }
}

/* A tree's journal, with its advice and notes in the margin */
.record { display: grid; grid-template-columns: minmax(0, 3fr) minmax(0, 2fr); align-items: start; gap: 2rem 3rem; margin-top: 2.5rem }
.record > .stack { gap: 2rem }
.record section { margin: 0; padding-top: .75rem; border-top: 2px solid var(--foreground) }
.record h2 { margin-block: 0 }
.record .journal { margin-top: .5rem }
.record form { gap: .5rem; max-width: none; margin: 0 }

@media (width < 60rem) {
  .record { grid-template-columns: minmax(0, 1fr) }

  /* A long journal would otherwise bury the advice. */
  .record > .stack { order: -1 }
}

.advice { display: grid; margin: 0; grid-template-columns: minmax(0, 1fr) auto; align-items: start; gap: .25rem .5rem; padding: .75rem 1rem; border-radius: var(--radius); background: var(--paper) }
.advice > * { margin: 0 }
.advice p { font-family: var(--font-heading); font-size: 1.1rem }
.advice button { grid-area: 1 / 2; margin: -.25rem -.5rem 0 0 }
