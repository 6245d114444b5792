section { display: grid; grid-template-columns: minmax(0, 1fr); gap: 0.4rem }
p, dd, .unread { margin: 0; color: var(--dim); font-size: 0.8rem }

.notebook :global(tr) { --row-background: var(--night) }
.notebook :global(th) { background: var(--night) }
.notebook :global(:is(th, td)) { min-width: 0; height: 1.9rem; border-color: var(--trim); padding: 0.25rem 0.08rem; text-align: center }
.notebook :global(tr:has(.current)) { --row-background: #222b50 }
.current { color: var(--lamp); font-weight: 700 }

/* The button fills its cell, padding and all, to be easier to press. */
.doors {
  display: block;
  width: 100%;
  min-height: 1.8rem;
  margin-block: -0.25rem;
  padding: 0.25rem 0;
  border-radius: 0.35rem;
  text-align: center;
  white-space: normal;
  text-decoration: underline dotted;
  text-underline-offset: 0.2em;
  cursor: pointer;
}

/* The cell would cut off a ring that lay outside it. */
.doors:focus-visible { outline: 2px solid; outline-offset: -4px }

/* A pressed row is filled in and ruled off, which takes up no room, so pressing one moves nothing. */
.doors[aria-pressed="true"] { background: var(--frost); color: var(--night); text-decoration: none }
.notebook :global(tr:has([aria-pressed="true"])) { outline: 2px solid var(--frost); outline-offset: -2px }

.key { display: grid; grid-template-columns: auto 1fr; align-items: center; gap: 0.15rem 0.75rem; margin: 0 }
.key .level { min-width: 1.5rem }
dt { display: flex; align-items: center; gap: 0.5rem; color: inherit }

.level {
  display: inline-flex;
  align-items: center;
  justify-content: center;
  min-width: 1.3rem;
  height: 1.3rem;
  padding: 0 0.25rem;
  border-radius: 0.35rem;
  font-size: 0.8rem;
  font-weight: 700;
  vertical-align: middle;
}

.still { background: #323c62; color: #d5dcf0 }
.faint { background: #633f62; color: white }
.steady { background: #b23a55; color: white }
.strong { background: #ff8a8a; color: #38090f }
.gale { background: #ffe3d6; color: #38090f }

.what-if-label { color: var(--chalk); font-style: italic }
.imagined { outline: 1px dashed; outline-offset: -1px; color: var(--chalk) }

/* A clash has a cross on its corner, which takes up no room, so marking one moves nothing. */
.clash { position: relative; outline: 2px solid var(--chalk) }

.clash::after {
  content: "×";
  position: absolute;
  inset: -0.4rem -0.2rem auto auto;
  width: 0.7rem;
  border-radius: 50%;
  background: var(--chalk);
  color: var(--night);
  font: 700 0.8rem/0.7rem var(--font-sans);
}
