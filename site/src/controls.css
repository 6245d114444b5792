.controls { position: absolute; inset: 0; isolation: isolate; line-height: 1 }

/* A pin has no size, and isn't moved by `translate`, which would trap its label's z-index in it. */
.pin { position: absolute; display: flex; align-items: center; justify-content: center; width: 0; height: 0 }

button { flex: none; font-size: inherit; cursor: pointer; touch-action: manipulation }
button, button:hover { background: none }

.bedroom { position: relative; min-height: 0; aspect-ratio: 1; border-radius: 0.3em; opacity: 1 }
.bedroom:enabled:hover { background: #ffffff14 }
.bedroom:enabled[aria-pressed="true"] { background: #dbe7f830 }
.bedroom:disabled { background: none; cursor: default }

.name {
  position: absolute;
  left: 50%;
  translate: -50% 0;
  padding: 0.25em 0.55em;
  border-radius: 0.3em;
  background: #0d122699;
  color: #eee6d6;
  font: 1.05em/1 var(--font-heading);
  text-align: center;
  white-space: nowrap;
}

.name small { display: block; font: italic 0.9em/1 var(--font-heading); color: inherit }
.faces-north .name { inset-block: auto 0.35em }
.faces-south .name { inset-block: 0.35em auto }
:global(.turned) .faces-north .name { inset-block: 0.6em auto }
:global(.turned) .faces-south .name { inset-block: auto 0.6em }
.cramped .name { padding: 0.15em 0.3em }
[aria-pressed="true"] .name { background: white; color: #1b2340 }
.is-found .name { background: var(--found); color: #0d2a18 }
.is-woken .name { background: var(--ribbon); color: #38090f }
.is-missed .name { background: var(--frost); color: #10254a }

.cross { position: absolute; inset: 0; width: 100%; height: 100% }
.cross path { fill: none; stroke: #fffffff0; stroke-width: 5; stroke-linecap: round }

@media (prefers-reduced-motion: no-preference) {
  .cross path { stroke-dasharray: 1 2; animation: chalk 0.12s backwards }
  .cross path + path { animation-delay: 0.12s }
}

@keyframes chalk { from { stroke-dashoffset: 1.1 } }

.fitting {
  display: grid;
  place-content: center;
  width: 3.3em;
  height: 3.9em;
  min-height: 0;
  border-radius: 1em;
}

/* On a small screen, a fitting's unseen margin reaches its neighbors, so their labels lie over it. */
.fitting span, .name, .tag { z-index: 1 }

.fitting span {
  display: grid;
  place-content: center;
  width: 1.6em;
  height: 1.6em;
  font-weight: 700;
  box-shadow: 0 1px 4px #000a;
  transition: scale 0.12s, background-color 0.2s;
}

.fitting:hover span { scale: 1.25 }

/* On a small picture it has no room to grow. */
.cramped .fitting:hover span { scale: none; filter: brightness(1.3) }

.door span { border-radius: 0.2em; background: #e6cf9f; color: #2a1c10 }
.door[aria-pressed="true"] span { border: 1px dashed #e6cf9f; background: #17222a; color: #f3e3c0 }
.hook span { border: 2px solid var(--ribbon); border-radius: 50%; background: #241a24; color: #ffdcdc }
.hook[aria-pressed="true"] span { background: #c9243c; color: white }

.tag {
  position: absolute;
  top: calc(50% + 2.3em);
  left: 50%;
  translate: -50% 0;
  display: flex;
  align-items: center;
  gap: 0.2em;
  height: 1.7em;
  padding: 0 0.55em;
  border-radius: 1em;
  background: #fff3e2;
  color: #8f1226;
  font-size: 0.92em;
  font-weight: 700;
  white-space: nowrap;
  pointer-events: none;
}

.tag.beside { top: 50%; left: calc(50% + 1.9em); translate: 0 -50% }
.tag.beside.leftward { left: auto; right: calc(50% + 1.9em) }
.tag.pencil { background: #232a45; color: #c5cde4; font-style: italic; font-weight: 400 }
.tag.unread { outline: 1px dashed; outline-offset: -1px; background: #232a45; color: #c5cde4; font-weight: 400 }

/* A short tag has the notebook's sign for its level, and is tucked against its hook. */
.cramped .tag { justify-content: center; gap: 0; min-width: 1.2em; height: 1.2em; padding: 0 0.2em }
.cramped .tag:not(.beside) { top: 0.9em }
.cramped .tag.beside { left: 0.9em }
.cramped .tag.beside.leftward { left: auto; right: 0.9em }

/* Every arrow on the page turns with the picture. */
.arrow { display: inline-flex; rotate: calc(var(--heading) + var(--north, 0deg)) }
:global(.turned) .arrow { --north: 90deg }

/* Where a sign follows it, an arrow gives up its icon's blank edges to make room for "3+". */
.cramped .arrow, :global(.level) .arrow { margin-inline: -0.18em -0.12em }

.arrow :global(svg) { width: 1.1em; height: 1.1em; stroke-width: 3 }
.to-north { --heading: 0deg }
.to-east { --heading: 90deg }
.to-south { --heading: 180deg }
.to-west { --heading: 270deg }

.vane {
  position: absolute;
  left: 50%;
  translate: -50% 0;
  padding-block: 0.4em;
  padding-inline: 1em;
  border-radius: 1em;
  background: var(--night);
  color: var(--dim);
  font-size: 0.68rem;
  font-weight: 600;
  letter-spacing: 0.12em;
  text-transform: uppercase;
  white-space: nowrap;
}

.vane.windy { background: #dbe7f8; color: #1b2a52 }
.vane.north { top: var(--vane-margin, 0.6rem) }
.vane.south { bottom: var(--vane-margin, 0.6rem) }
.cramped .vane { --vane-margin: 0.2rem }
:global(.turned) .vane { inset: 50% auto auto 0.2rem; translate: 0 -50%; writing-mode: vertical-rl }
:global(.turned) .vane.north { left: auto; right: 0.2rem }
