@import "stet/look";

@palette { color: #1f5f74; gray: warm }

:root {
  --font-heading: "Iowan Old Style", "Palatino Linotype", Charter, Georgia, serif;
  --font-size: 15px;
}

.eyebrow { color: var(--primary-text); font-size: .8rem; font-weight: 600; letter-spacing: .08em; text-transform: uppercase }
.lead { color: var(--muted-foreground); font-size: 1.1rem; max-width: 42rem }
.roomy { gap: 1.75rem }
.spread { justify-content: space-between }
.fields { display: grid; gap: 1rem; grid-template-columns: repeat(auto-fit, minmax(12rem, 1fr)); align-items: start }
form:has(> .fields) { max-width: none }

.promises { display: grid; gap: 1.5rem; align-content: start; margin: 0; padding: .5rem 0; list-style: none }
.promises li { display: grid; grid-template-columns: auto 1fr; gap: .2rem .9rem }
.promises svg { grid-row: span 2; width: 1.4rem; height: 1.4rem; color: var(--primary-text) }
.promises p { color: var(--muted-foreground) }

/* Signing in */
.welcome {
  display: grid; grid-template-columns: repeat(auto-fit, minmax(min(22rem, 100%), 1fr));
  gap: 2rem 3rem; align-items: center; align-content: center;
  max-width: 68rem; min-height: 100dvh; margin-inline: auto; padding: 1.5rem;
}
.welcome h1 { font-size: clamp(1.8rem, 4vw, 2.6rem); line-height: 1.15 }
.sign-in { width: 100%; max-width: 24rem; margin-inline: auto }
.signed-out { visibility: hidden }
.sign-in-again { width: 26rem; border: 0; background: none; box-shadow: none }
.sign-in-again[open] { display: grid; gap: 1rem }
.sign-in-again > .row { order: -1 }
.sign-in-again::backdrop { background: var(--background) }
fieldset[name=code] { display: contents }
