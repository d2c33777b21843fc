h1 { font-size: clamp(1.3rem, 5.5vw, 1.7rem); font-weight: 600; color: var(--cream) }
h1 em { color: var(--amber) }

.song { display: grid; grid-template-columns: minmax(16rem, 26%) minmax(0, 1fr); gap: 0.6rem 1rem }
.chart { display: grid; grid-template-columns: minmax(0, 1fr); align-content: center; gap: 0.3rem }

/* The field never grows, since that would push the guitar off the screen. */
.field { position: relative; min-height: 10.6rem }

textarea {
  position: absolute;
  width: 100%;
  max-width: none;
  height: 100%;
  min-height: 0;
  max-height: none;
  resize: none;
  font-size: 1rem;
  line-height: 1.35;
  word-spacing: 0.25em;
  color: var(--cream);
  scrollbar-width: thin;
}

textarea::placeholder { font-style: italic; word-spacing: normal }

.field small {
  position: absolute;
  right: 0.9rem;
  bottom: -0.55rem;
  padding-inline: 0.4rem;
  border-radius: 4px;
  background: var(--ink);
  color: var(--muted-foreground);
  font-size: 0.75rem;
  pointer-events: none;
}

.field:not(:focus-within) small { display: none }

@media (max-width: 700px) {
  .song { grid-template-columns: minmax(0, 1fr) }
  .field { min-height: 6.5rem }
}
