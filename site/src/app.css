h1 { font-size: clamp(1.3rem, 5.5vw, 1.7rem); font-weight: 600; color: var(--cream) }
h1 em { color: var(--amber) }

form { max-width: none }
form .input { align-items: center; gap: 0.25rem; padding-left: 0.9rem; color: var(--muted-foreground) }
form input { height: 2.6rem; font-size: 1.2rem; word-spacing: 0.5em; color: var(--cream) }
form small { flex: none; padding-right: 0.9rem }
form:not(:focus-within) small { display: none }
