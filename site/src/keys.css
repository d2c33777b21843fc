h2 { outline: none }
strong { color: var(--amber); word-spacing: 0.3em }

.notation { display: grid; grid-template-columns: auto 1fr; gap: 0.4rem 1rem }
.notation dd { margin: 0 }
code { color: var(--amber); white-space: nowrap }
