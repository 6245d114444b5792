.hint { display: grid; outline: none }
button { width: 100% }
p { display: flex; gap: 0.6rem; padding: 0.6rem 0.75rem; border-radius: 0.6rem; background: #3a2c1c; color: #ffe2b0 }
.hint :global(svg) { flex: none; width: 1.25rem; height: 1.25rem; color: #f7b566 }
