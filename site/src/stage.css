.stage { position: relative; overflow: hidden; background: #22335c; user-select: none }
canvas { position: absolute; inset: 0; width: 100%; height: 100% }
