@import "stet/look";

@palette { color: #f0a52b; gray: warm }

:root {
  --font-heading: "Iowan Old Style", "Palatino Linotype", Palatino, Georgia, "Liberation Serif", serif;
  --font-size: 1rem;
  --night: #0b1210;
  --cream: #f7ecd6;
  --faded: #bdb59f;
  --honey: #f6b73c;
}

body { background: var(--night); color: var(--cream); }
h1, h2 { font-family: var(--font-heading); font-weight: 400; letter-spacing: 0; }

/* The woods */

.woods canvas { position: fixed; inset: 0; width: 100%; height: 100%; }

.title {
  position: fixed;
  inset: 5% 0 auto;
  margin: 0;
  font-size: min(10.5vw, 8vh);
  text-align: center;
  text-shadow: 0 2px 24px #000;
}

/* There's no room for a fourth button beneath the knot on a small phone. */
.corner { position: fixed; inset: 0.75rem 1.25rem auto auto; min-height: 2.5rem; }

/* These two match Stage.knot in paint/stage.stet. */
main { --knot-y: 43dvh; --knot-radius: min(37vw, 21dvh); }

#dial {
  position: fixed;
  top: var(--knot-y);
  left: 50%;
  width: calc(var(--knot-radius) * 2.6);
  aspect-ratio: 1;
  translate: -50% -50%;
  border-radius: 50%;
  cursor: grab;
  touch-action: none;
  user-select: none;
  -webkit-tap-highlight-color: transparent;
}
#dial:active { cursor: grabbing; }
#dial[aria-disabled="true"] { cursor: default; }
#dial:focus-visible { outline: 1px solid #f6b73c50; outline-offset: calc(var(--knot-radius) * -0.1); }

.bar { position: fixed; inset: 0 0 auto; display: flex; align-items: center; gap: 0.25rem; padding: 0.75rem 1.25rem; }
.bar h1 { margin: 0 auto 0 0; font-size: 1.25rem; }

.caption {
  position: fixed;
  inset: calc(var(--knot-y) + var(--knot-radius) * 1.3) 1rem 0;
  display: flex;
  flex-direction: column;
  align-items: center;
  gap: 0.8rem;
  max-width: 42rem;
  margin-inline: auto;
  padding-block: 0.5rem;
  overflow-y: auto;
  color: var(--faded);
  text-align: center;
  text-wrap: balance;
}
.caption > * { flex: none; margin: 0; }
.caption .row { justify-content: center; }
/* These are far enough apart that a thumb won't hit the wrong one, even when they wrap. */
.choices { gap: 1.5rem 2rem; }
.prompt { color: var(--cream); font: clamp(1.2rem, 3.3vmin, 1.6rem) / 1.2 var(--font-heading); }
.keys { font-size: 0.85rem; }
.warning { color: var(--honey); }

.caption button, .row > button { min-height: 2.75rem; padding-inline: 1.1rem; border-radius: 2rem; }
main button.primary { min-width: 7rem; background: var(--honey); color: #2a1503; font-weight: 600; }

@media (hover: none), (max-height: 640px) {
  .keys { display: none; }
}

@media (max-width: 30rem) {
  .caption { inset-inline: 0.5rem; gap: 0.5rem; padding-top: 0; font-size: 0.875rem; }
  .title { top: max(5%, 2.75rem); }
  .corner { inset: 0.25rem 0.25rem auto auto; }
  .caption button { padding-inline: 0.7rem; font-size: inherit; }
  .caption button.primary { min-width: 5.5rem; }
  .bar { padding-inline: 0.75rem; }
  .bar h1 { font-size: 1.05rem; }
}

@media (max-width: 30rem) and (max-height: 630px) {
  .prompt.optional { display: none; }
}

/* A phone on its side has no room beneath the knot, so the words go beside it. */
@media (max-height: 520px) and (orientation: landscape) {
  .caption {
    inset: 50% 0.5rem auto calc(50% + var(--knot-radius) * 1.35);
    translate: 0 -44%;
    max-height: 80dvh;
    padding: 0.75rem;
    border-radius: 1rem;
    background: #0b1210d8;
    font-size: 0.85rem;
  }
}

/* The results */

main:has(.results) {
  background: radial-gradient(70rem 46rem at 28% 22rem, #2b2a17, #12201b 55%, var(--night)) no-repeat var(--night);
}

.results { max-width: 80rem; margin-inline: auto; padding: 1.5rem clamp(0.9rem, 3vw, 2.5rem) 4rem; color: var(--faded); }
.results :is(h1, h2, p, figure) { margin: 0; }
.results :is(h1, h2) { color: var(--cream); outline: none; }
.results h1 { font-size: clamp(1.9rem, 3.4vw, 2.7rem); line-height: 1.08; }
.results canvas { display: block; width: 100%; }
.results small { display: block; color: var(--faded); font-size: 0.82rem; }
.eyebrow { color: var(--honey); font-size: 0.78rem; letter-spacing: 0.14em; text-transform: uppercase; }

.reveal { display: grid; grid-template-columns: minmax(0, 40rem); justify-content: center; gap: 1.25rem 3rem; }
.reveal > header, .outcome { display: grid; gap: 0.75rem; align-content: start; }

@media (min-width: 60rem) {
  .reveal { grid-template: auto 1fr / minmax(0, 1.15fr) minmax(0, 1fr); }
  .reveal > header { padding-top: 1rem; }
  .reveal > .rounds { grid-area: 1 / 1 / 3; }
}

.rounds [role="tablist"] { justify-content: center; margin-bottom: 0.5rem; }
.gallery figcaption { margin: 0.75rem auto 0; max-width: 34rem; text-align: center; }
.gallery figcaption p { min-height: 2lh; color: var(--cream); font: 1.1rem / 1.3 var(--font-heading); text-wrap: balance; }

.brooch { position: relative; aspect-ratio: 1; container-type: inline-size; }
.brooch input, .close-up { position: absolute; translate: -50% -50%; }
.brooch input { appearance: none; margin: 0; border: 0; border-radius: 50%; background: none; box-shadow: none; cursor: pointer; }
.brooch input::before, .brooch input::after { content: none; }
.brooch input:hover { box-shadow: 0 0 0 2px #f7ecd680; }
.brooch input:checked { box-shadow: 0 0 0 2.5px var(--cream), 0 0 18px 4px #f6b73c90; }
#cloud { position: absolute; inset: 0; }
.close-up { top: 50%; left: 50%; }

.tags > * { position: absolute; translate: -50% -50%; pointer-events: none; }
.drop-number { color: #1c0d01; font: 700 max(10px, 2.3cqw) / 1 var(--font-sans); letter-spacing: -0.04em; text-shadow: 0 0 3px #ffd470, 0 0 2px #ffd470; }
.mark { display: grid; place-content: center; width: 1em; height: 1em; font: 700 max(11px, 2.5cqw) / 1 var(--font-sans); }
.mark-toward { border-radius: 50%; background: #1c0d01; color: #fff; }
.mark-away { border-radius: 15%; background: #fff; color: #1c0d01; }
.gallery .legend { justify-content: center; padding: 0.4rem 0 0.2rem; }
.gallery .legend span::before { content: none; }
.legend .mark { font-size: 0.95rem; box-shadow: 0 0 0 2px #e0850f; }

@media (prefers-reduced-motion: no-preference) {
  .close-up { animation: clear 1.6s ease-out; }
}
@keyframes clear { from { filter: blur(14px); opacity: 0.4; } }

.naming { width: min(26rem, 100%); text-align: start; text-wrap: wrap; }

/* The charts */

.chart { min-width: 0; }
.chart .across { display: block; padding-left: 22px; text-align: center; }

.legend { display: flex; flex-wrap: wrap; gap: 0.2rem 1rem; padding-bottom: 0.5rem; font-size: 0.8rem; }
.legend span { display: flex; align-items: center; gap: 0.4rem; }
.legend span::before { content: ""; border-radius: 1rem; }
.key-fit::before { width: 18px; height: 4px; background: var(--honey); }
.key-mean::before { width: 9px; height: 9px; background: var(--cream); }
.key-answer::before { width: 5px; height: 5px; background: #f7ecd670; }
.key-beyond::before { width: 6px; height: 6px; border: 1px solid #f7ecd690; }
.key-chance::before { width: 18px; height: 10px; background: #3d5a58; }

/* How it was measured */

.why { display: grid; gap: 0.6rem; margin-top: 3rem; padding-top: 2.5rem; border-top: 1px solid #ffffff1c; }
.why h2 { font-size: 1.9rem; line-height: 1.15; }
.why p { max-width: 46rem; }

.method { display: grid; grid-template-columns: repeat(auto-fit, minmax(min(18rem, 100%), 1fr)); gap: 0.6rem 2.5rem; }
.method section { display: grid; grid-row: span 3; grid-template: subgrid / minmax(0, 1fr); padding-top: 2rem; }
.method h2 { color: var(--honey); font-size: 1.35rem; }
.method p { font-size: 0.92rem; }

.ledger { --background: var(--night); margin-top: 2.5rem; }
/* Any narrower, and the names and headings would be cut short, so it scrolls sideways instead. */
.ledger table { min-width: 62rem; }

/* A group */

.halves { display: grid; grid-template-columns: minmax(0, 40rem); justify-content: center; gap: 1.75rem 3rem; }
.halves > * { display: grid; grid-template-columns: minmax(0, 1fr); gap: 0.9rem; align-content: start; outline: none; }

@media (min-width: 60rem) {
  .halves { grid-template-columns: repeat(2, minmax(0, 1fr)); }
  #listed { padding-top: 3.6rem; }
}

.group { min-height: 100dvh; overflow-wrap: anywhere; }
.group h2 { font-size: 1.5rem; }
.group .drop-zone { padding: 1.25rem 1rem; }
.group .drop-zone .row { justify-content: center; }
.group :is(th, td):first-child { padding-left: 0.75rem; }
.back { justify-self: start; margin-left: -0.6rem; }
.reports { display: grid; gap: 0.4rem; color: var(--cream); }

#group-results { display: grid; gap: 2.5rem; margin-top: 2.5rem; padding-top: 2rem; border-top: 1px solid #ffffff1c; }
#group-verdict { font-size: clamp(1.9rem, 3.4vw, 2.7rem); line-height: 1.08; }
.group .stats { grid-template-columns: repeat(auto-fit, minmax(7.5rem, 1fr)); margin: 0; }
.group .stats dd { color: var(--cream); }
#pull-picker { cursor: pointer; -webkit-tap-highlight-color: transparent; }
