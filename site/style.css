@import "stet/look";

@palette { color: #f0bd66; gray: cool }

:root {
  --font-heading: "Iowan Old Style", "Palatino Linotype", Palatino, Georgia, "Liberation Serif", serif;
  --night: #0d1226;
  --panel: #171e39;
  --trim: #2c365c;
  --lamp: #f0bd66;
  --frost: #bfe0ff;
  --found: #8fe0a8;
  --dim: #a3afcf;
  --ribbon: #ff8a8a;
  --chalk: #fdf29a;
}

body { background: var(--night) }

main {
  display: grid;
  grid-template: auto minmax(0, 1fr) / minmax(0, 1fr);
  height: 100dvh;
  min-height: 30rem;
  background: var(--night);
}

/* The notice never moves or shrinks the picture, so a door stays under the finger that pressed it. */
.night {
  display: grid;
  grid-template: "stage panel" minmax(0, 1fr) "stage notice" auto / minmax(0, 1fr) 23rem;
  gap: 0;
  margin: 0;
  padding: 0;
}

.night > * { margin: 0 }

main > header {
  outline: none;
  display: flex;
  flex-wrap: wrap;
  align-items: center;
  justify-content: space-between;
  gap: 0.1rem 1rem;
  padding: 0.4rem 1.25rem;
  border-bottom: 1px solid var(--trim);
}

h1, aside :is(h2, h3) { margin: 0 }
h1, h2 { font-family: var(--font-heading) }
h1 { font-size: 1.5rem; font-style: italic; font-weight: 500; color: var(--frost) }

.night > aside {
  grid-area: panel;
  display: flex;
  flex-direction: column;
  gap: 0.9rem;
  padding: 1.1rem 1.25rem;
  overflow-y: auto;
  border-left: 1px solid var(--trim);
}

.night > aside > * { flex: none }
hgroup h2 { font-size: 1.7rem; font-weight: 500 }

hgroup p, aside h3 {
  font: 600 0.72rem var(--font-sans);
  letter-spacing: 0.12em;
  text-transform: uppercase;
  color: var(--lamp);
}

/* Toasts keep clear of the notice. Using :has here would restyle the whole notebook on each move. */
.has-notice .toasts { --toasts-inset: auto 1rem 5.5rem auto }

main dialog { border: 1px solid var(--trim); background: var(--panel) }

.tools { display: flex }
.week { display: flex; gap: 0.25rem; margin-left: auto; border: 0; box-shadow: none }
.week abbr { text-decoration: none; cursor: inherit }
.week .stars { font-size: 0.58rem }

.week button {
  display: grid;
  place-content: center;
  justify-items: center;
  gap: 0;
  width: 3.4rem;
  min-height: 2.6rem;
  padding: 0;
  border: 0;
  box-shadow: none;
  border-radius: 0.5rem;
  color: var(--dim);
}

.week button:hover { background: var(--panel) }
.week button[aria-selected="true"] { background: var(--trim); color: white }

/* The largest houses' labels need a picture of this size. In a lower window, the page scrolls. */
main { --least-width: 20.5rem; --least-height: 16rem }

/* Where a scroll bar could leave less than that width, they get the height to turn on their sides. */
@media (max-width: 21.5rem) {
  main { --least-height: 22.375rem }
}

@media (max-width: 52rem), (max-height: 30rem) and (orientation: landscape) {
  main { --picture-height: min(max(24rem, 100svh - 14.5rem), 100svh - 5.75rem); height: auto; min-height: 0 }
  .night { grid-template: "stage" max(var(--least-height), var(--picture-height)) "notice" "panel" / minmax(0, 1fr) }
  main > header { padding-inline: 0.75rem }
  .night > aside { border: 0; overflow: visible; padding: 0.75rem }
  h1 { font-size: 1.25rem }
  .week { order: 1; width: 100%; gap: 0 }
  .week button { flex: 1; width: auto; min-width: 0 }
}

/* On a phone held sideways, the picture takes the whole height, and the rest scrolls beside it. */
@media (min-width: 35.5rem) and (max-height: 30rem) {
  main { --picture-width: max(var(--least-width), 100% - clamp(15rem, 40%, 23rem)); padding-left: var(--picture-width) }
  .night { grid-template: "panel" / minmax(0, 1fr) }
  .night > .notice { position: fixed; inset: auto 0 0 var(--picture-width); z-index: 5 }
  :root:has(.looking-back) { padding-bottom: 5.5rem; scroll-padding-bottom: 5.5rem }
  .week .stars { font-size: 0.5rem }
  .toasts { max-width: calc(100% - var(--picture-width) - 2rem) }
}
