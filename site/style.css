@import "stet/look";

@palette { color: #1f5f74; gray: warm }

:root {
  --font-heading: "Iowan Old Style", "Palatino Linotype", Charter, Georgia, serif;
  --font-size: 15px;
  --own: light-dark(#c8501a, #ff9a5c);  /* This color is kept for what only the member can see. */
  --range: light-dark(#7355b5, #b9a2f0);
}

.eyebrow { color: var(--primary-text); font-size: .8rem; font-weight: 600; letter-spacing: .08em; text-transform: uppercase }
.lead { color: var(--muted-foreground); font-size: 1.1rem; max-width: 42rem }
.columns { align-items: start; gap: 2.25rem; --column-width: 20rem }
.deadline-form > label { min-width: 14rem }
.deadline-form > button { align-self: end }
.deadline-form > .field-error { order: 1; flex-basis: 100% }
td .badge { margin-inline-start: .4rem }
dialog { overflow-wrap: anywhere }  /* A question can have a long address in it. */
.roomy { gap: 1.75rem }
.inline-field { display: flex; align-items: center; gap: .6rem; white-space: nowrap }
.inline-field select { width: auto }
.spread { justify-content: space-between }
.fields { display: grid; gap: 1rem; grid-template-columns: repeat(auto-fit, minmax(12rem, 1fr)); align-items: start }
form:has(> .fields), form > .alert { max-width: none }
/* This is at the top, so that it doesn't cover the errors at the window's foot. */
.discreet-status { position: fixed; z-index: 10; inset: 4rem 1rem auto; max-width: 32rem; margin-inline: auto }
.discreet-status .card { margin-bottom: .5rem; box-shadow: 0 2px 12px #0003 }

.promises { display: grid; gap: 1.5rem; align-content: start; margin: 0; padding: .5rem 0; list-style: none }
.promises li { display: grid; grid-template-columns: auto 1fr; gap: .2rem .9rem }
.promises svg { grid-row: span 2; width: 1.4rem; height: 1.4rem; color: var(--primary-text) }
.promises p { color: var(--muted-foreground) }

/* Results */
.back { display: inline-flex; align-items: center; gap: .3rem; margin-bottom: .4rem; font-size: .9rem; text-decoration: none }
.band-table { max-width: 36rem }
/* A table only has room for ranges if each column is as narrow as its words allow. */
.ranged table { table-layout: auto; min-width: 0 !important }
.ranged :is(col, th, td) { width: auto !important; white-space: normal }
@media (width < 30rem) { .band-table.ranged :is(th, td) { padding-inline: .3rem; font-size: .87rem } }
.job-cards { display: grid; gap: 1rem; grid-template-columns: repeat(auto-fill, minmax(min(19rem, 100%), 1fr)) }
.job-card { display: grid; grid-template-rows: auto 1fr; gap: .5rem; color: inherit; text-decoration: none }
.job-card .figure { font-size: 1.1rem }
.job-card:hover { border-color: var(--primary-text) }
.latest { display: grid; gap: 1rem 2rem; grid-template-columns: repeat(auto-fit, minmax(15rem, 1fr)); align-items: center }
.latest > div { display: grid; gap: .5rem; justify-items: start }
.figure { margin: 0; color: var(--primary-text); font-size: 1.35rem; font-weight: 600 }

/* Charts */
.chart { padding: .75rem .5rem 0 3.4rem; direction: ltr; container-type: inline-size }
@container (width < 50rem) { .cramped text { display: none } }
.chart svg { display: block; width: 100%; height: clamp(15rem, 38vw, 21rem); overflow: visible }
.chart text { text-anchor: middle; pointer-events: none }
.chart .tick { fill: var(--muted-foreground); font-size: .8rem }
.chart .tick.pay { text-anchor: end }
.chart .median { fill: var(--primary-text); font-size: .85rem; font-weight: 600 }
.chart:has(.own-label) { padding-top: 3rem }
.own-label.at-end text { text-anchor: end }
.own-label line { stroke: var(--primary-text); stroke-dasharray: 2 3 }
.axis-title { margin-top: 1.75rem; color: var(--muted-foreground); font-size: .8rem; text-align: center; max-width: none }
.grid-line { stroke: var(--border) }
.band rect { fill: var(--primary-text); fill-opacity: .13; stroke: var(--card); stroke-width: 2 }
.band.own rect, .chart .band:hover rect { fill-opacity: .26 }
.band line { stroke: var(--primary-text); stroke-width: 3 }
.range { fill: var(--range); fill-opacity: .2; stroke: var(--range) }
/* A low range runs behind its band's label. */
.chart:has(.range) text { stroke: var(--card); stroke-width: 3; stroke-linejoin: round; paint-order: stroke }
.dot { fill: var(--own); stroke: var(--card); stroke-width: 2.5 }
.own-line { stroke: var(--own); stroke-width: 2 }
.history { padding-bottom: 1.75rem }
.other line { stroke: var(--muted-foreground); stroke-width: 2; stroke-dasharray: 6 4 }
.other .dot { fill: var(--card); stroke: var(--own) }
.thumbnail { display: block; width: 100%; height: 7.5rem; overflow: visible }

.legend { display: flex; flex-wrap: wrap; gap: .4rem 1.5rem; margin: 0; padding: 0; color: var(--muted-foreground); font-size: .85rem }
.legend li { display: flex; align-items: center; gap: .4rem }
.legend li::before { content: ""; flex: none }
.median-key::before { width: 1.25rem; border-top: 3px solid var(--primary-text) }
.range-key::before { width: 1.25rem; height: .75rem; border: 1px solid var(--range); background: color-mix(in srgb, var(--range) 20%, transparent) }
.own-key::before { width: .75rem; height: .75rem; border-radius: 50%; background: var(--own) }
.median-key.other::before { border-top: 2px dashed var(--muted-foreground) }
.own-key.other::before { border: 2px solid var(--own); background: none }

/* The toy that explains bands */
.explainer { display: grid; grid-template-columns: repeat(8, minmax(0, 1fr)); gap: .3rem }
.pile { display: flex; flex-wrap: wrap; justify-content: center; text-align: center }
.pile > :not(button) { width: 100% }
.dots { display: flex; flex-direction: column-reverse; align-items: center; gap: .2rem; height: 6.6rem; margin-bottom: .3rem }
.dots span { width: .9rem; height: .9rem; border-radius: 50%; background: var(--primary-text) }
.merged { margin: 0; max-width: none; padding-block: .35rem; border-radius: var(--radius); background: var(--primary); color: var(--primary-foreground); font-weight: 600; text-align: center }
.merged.too-few { grid-column: 1 / -1; background: var(--muted); color: var(--muted-foreground) }

/* Signing in */
.welcome {
  display: grid; gap: 2rem 3rem; align-items: center; align-content: center;
  max-width: 68rem; min-height: 100dvh; margin-inline: auto; padding: 1.5rem;
}
@media (width >= 52rem) {
  .welcome { grid-template-columns: 1fr 22rem }
  .welcome .sign-in { grid-row: span 2 }
}
.welcome h1 { font-size: clamp(1.8rem, 4vw, 2.6rem); line-height: 1.15 }
.sign-in { width: 100%; max-width: 24rem; margin-inline: auto }
.signed-out { visibility: hidden }
.sign-in-again { width: 26rem; border: 0; background: none; box-shadow: none }
.sign-in-again[open] { display: grid; gap: 1rem }
.sign-in-again > .row { order: -1 }
.sign-in-again::backdrop { background: var(--background) }
fieldset[name=code] { display: contents }
