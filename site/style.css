/* The colors and the header come first, and then the three layouts. Each view's own sheet is in src/. */
@import "stet/look";

@palette { color: #f0bd66; gray: cool }

:root {
  --font-heading: "Iowan Old Style", "Palatino Linotype", Palatino, Georgia, "Liberation Serif", serif;
  --night: #0d1226;
  --panel: #171e39;
  --trim: #2c365c;
  --lamp: #f0bd66;
  --frost: #bfe0ff;
  --found: #8fe0a8;
  --dim: #a3afcf;
  --ribbon: #ff8a8a;
  --chalk: #fdf29a;
}

body, main { background: var(--night) }
main dialog { border: 1px solid var(--trim); background: var(--panel) }

h1, aside :is(h2, h3) { margin: 0 }
h1, h2 { font-family: var(--font-heading) }
h1 { font-size: 1.5rem; font-style: italic; font-weight: 500; color: var(--frost) }

hgroup h2 { font-size: 1.7rem; font-weight: 500 }

hgroup p, aside h3 {
  font: 600 0.72rem var(--font-sans);
  letter-spacing: 0.12em;
  text-transform: uppercase;
  color: var(--lamp);
}

main > header {
  outline: none;
  display: flex;
  flex-wrap: wrap;
  align-items: center;
  justify-content: space-between;
  gap: 0.1rem 1rem;
  padding: 0.4rem 1.25rem;
  border-bottom: 1px solid var(--trim);
}

.tools { display: flex }
.week { display: flex; gap: 0.25rem; margin-left: auto; border: 0; box-shadow: none }
.week abbr { text-decoration: none; cursor: inherit }
.week .stars { font-size: 0.58rem }

.week button {
  display: grid;
  place-content: center;
  justify-items: center;
  gap: 0;
  width: 3.4rem;
  min-height: 2.6rem;
  padding: 0;
  border: 0;
  box-shadow: none;
  border-radius: 0.5rem;
  color: var(--dim);
}

.week button:hover { background: var(--panel) }
.week button[aria-selected="true"] { background: var(--trim); color: white }

/*
 * The page has three layouts, and every rule that depends on the window's size is below.
 *
 *                     | under 35.5rem wide | 35.5rem to 52rem | over 52rem wide
 *   over 30rem high   | stacked            | stacked          | wide
 *   30rem or lower    | stacked            | sideways         | sideways
 *
 * 30rem is higher than any phone that's held sideways.
 * 35.5rem is the narrowest picture and the narrowest panel together.
 * 52rem is above an upright tablet's width, where a panel would crowd the picture.
 */

:root {
  --panel-width: 23rem;
  --least-panel-width: 15rem;

  /* The largest houses' labels need a picture of this size. */
  --least-picture-width: 20.5rem;
  --least-picture-height: 16rem;

  /* This clears the notice, even with its longest words in the narrowest panel. */
  --notice-room: 5.5rem;
}

main { display: grid; grid-template: auto minmax(0, 1fr) / minmax(0, 1fr) }

/* The notice never moves or shrinks the picture, so a door stays under the finger that pressed it. */
.night { display: grid; gap: 0; margin: 0; padding: 0 }
.night > * { margin: 0 }
.night > .stage { grid-area: stage }
.night > .notice { grid-area: notice }
.night > aside { grid-area: panel; display: flex; flex-direction: column; gap: 0.9rem }
.night > aside > * { flex: none }
.has-notice .toasts { --toasts-inset: auto 1rem var(--notice-room) auto }

/* Wide, for a laptop. The page fills the window, and only the panel scrolls, beside the picture. */
@media (width > 52rem) and (height > 30rem) {
  main { height: 100dvh; min-height: 30rem }
  .night { grid-template: "stage panel" minmax(0, 1fr) "stage notice" auto / minmax(0, 1fr) var(--panel-width) }
  .night > aside { padding: 1.1rem 1.25rem; overflow-y: auto; border-left: 1px solid var(--trim) }
}

/* Stacked, for an upright phone or tablet. The picture is above the panel, and the whole page scrolls. */
@media (width < 35.5rem), (width <= 52rem) and (height > 30rem) {
  .night {
    /* The header's two rows, rounded up. */
    --header-room: 5.75rem;

    /* The header, the tally and Knock. */
    --play-room: 14.5rem;

    /* The picture leaves room to play if it can still be 24rem high, and otherwise just for the header. */
    --picture-height: min(max(24rem, 100svh - var(--play-room)), 100svh - var(--header-room));

    grid-template: "stage" max(var(--least-picture-height), var(--picture-height)) "notice" "panel" / minmax(0, 1fr);
  }

  /*
   * Here a scroll bar of 1rem could leave less than the least width, so a large house needs the height
   * to be turned. It gets what it has on the smallest phone, which is 450 pixels less the header's room.
   */
  @media (width <= 21.5rem) {
    .night { --least-picture-height: 22.375rem }
  }
}

/* Sideways, for a phone that's held so. The picture takes the whole height, and the rest scrolls beside it. */
@media (width >= 35.5rem) and (height <= 30rem) {
  main {
    --picture-width: max(var(--least-picture-width), 100% - clamp(var(--least-panel-width), 40%, var(--panel-width)));
    padding-left: var(--picture-width);
  }

  .night { grid-template: "panel" / minmax(0, 1fr) }
  .night > .stage { position: fixed; inset: 0 auto 0 0; width: var(--picture-width) }
  .night > .notice { position: fixed; inset: auto 0 0 var(--picture-width); z-index: 5 }
  .week .stars { font-size: 0.5rem }
  .toasts { max-width: calc(100% - var(--picture-width) - 2rem) }

  /* The panel can scroll clear of the notice. */
  .has-notice { margin-bottom: var(--notice-room) }

  /*
   * So does whatever is scrolled into view, which only the root can ask for. This is --notice-room,
   * spelled out. A var() here restyles the whole notebook, and so can a :has that looks below main.
   */
  :root:has(> body > .has-notice) { scroll-padding-bottom: 5.5rem }
}

/* Stacked and sideways share a tighter header and panel. What's needed during play comes first. */
@media (width <= 52rem), (height <= 30rem) {
  main > header { padding-inline: 0.75rem }
  h1 { font-size: 1.25rem }
  .week { order: 1; width: 100%; gap: 0 }
  .week button { flex: 1; width: auto; min-width: 0 }
  .night > aside { padding: 0.75rem }
  aside > .introduction.unplayed { order: -2; font-size: 0.9rem }
  aside > :is(.tally, .knock, .what-if, .hint, .outcome) { order: -1 }
  aside > .tally div { padding-block: 0.25rem }
  aside > .tally dd { font-size: 1.2rem }
}
