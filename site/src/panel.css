.introduction { color: #cdd5ea; line-height: 1.5 }

.tally { display: flex; margin: 0; gap: 1px; border-radius: 0.6rem; overflow: hidden }

.tally div {
  flex: auto;
  display: flex;
  flex-direction: column-reverse;
  align-items: center;
  padding: 0.5rem 0.25rem;
  background: var(--panel);
}

dt { color: var(--dim); font-size: 0.75rem }
dd { margin: 0; font: 1.5rem var(--font-heading); font-variant-numeric: lining-nums tabular-nums }
.late dd { color: var(--ribbon) }
