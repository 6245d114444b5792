.help { line-height: 1.5 }
h2 { margin: 0 0 0.75rem; outline: none; font-size: 1.5rem; font-weight: 500 }
p, ol { margin-block: 0 0.75rem }
li + li { margin-top: 0.4rem }
b { color: var(--lamp) }
