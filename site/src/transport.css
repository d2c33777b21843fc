.transport { display: flex; align-items: center; gap: 0.5rem }
button { height: 2.5rem }
.primary { flex: 1 }
kbd { border-color: rgb(0 0 0 / 0.3); background: rgb(0 0 0 / 0.1); color: inherit }
[aria-pressed="true"] { border-color: currentColor; background: rgb(240 173 78 / 0.14); color: var(--amber) }
