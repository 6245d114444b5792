.stage { grid-area: stage; position: relative; overflow: hidden; background: #22335c; user-select: none }
canvas { position: absolute; inset: 0; width: 100%; height: 100% }

@media (min-width: 35.5rem) and (max-height: 30rem) {
  .stage { position: fixed; inset: 0 auto 0 0; width: var(--picture-width) }
}
