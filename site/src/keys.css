h2 { outline: none }
strong { color: var(--amber); word-spacing: 0.3em }
