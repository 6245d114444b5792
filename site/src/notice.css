.notice { outline: none }

.looking-back {
  display: flex;
  align-items: center;
  justify-content: space-between;
  gap: 0.5rem;
  padding: 0.4rem 0.75rem;
  background: var(--frost);
  color: var(--night);
}

p { margin: 0; font-weight: 600; line-height: 1.2 }
button { flex: none; background: var(--night); color: white }
button:hover { background: var(--trim) }
button:focus-visible { outline-color: var(--night) }
