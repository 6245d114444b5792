.knock { display: grid; gap: 0.4rem; text-align: center }
.knock button { width: 100%; min-height: 2.75rem; font-size: 1rem; font-weight: 600 }
p { color: var(--dim); font-size: 0.8rem }

.outcome {
  display: grid;
  justify-items: center;
  gap: 0.55rem;
  padding: 1rem 0.75rem;
  border: 1px solid var(--trim);
  border-radius: 0.6rem;
  outline: none;
  background: var(--panel);
  text-align: center;
}

.outcome h3 { font: 1.35rem var(--font-heading); letter-spacing: 0; text-transform: none; color: white }
.outcome .stars { font-size: 1.7rem }
.hindsight { color: inherit; font-size: inherit }
.row { justify-content: center }
.row button:not(.primary) { background: var(--trim) }
ul { margin: 0; padding: 0; list-style: none }
.is-found { color: var(--found) }
.is-woken { color: var(--ribbon) }
.is-missed { color: var(--frost) }

.stars, .stars span { display: flex; gap: 0.12em; color: #4a5680 }
.stars :global(svg) { width: 1em; height: 1em; fill: currentColor }
.stars .won { color: var(--lamp) }

/* High contrast gives every star one color, so their shapes have to tell them apart. */
@media (forced-colors: active) {
  .stars, .stars span, .stars .won { color: inherit }
  .stars span:not(.won) :global(svg) { fill: none }
}
