.cards {
  display: flex;
  min-height: 8.4rem;
  margin: 0;
  padding: 0;
  overflow-x: auto;
  list-style: none;
  scrollbar-width: thin;
}

@media (prefers-reduced-motion: no-preference) {
  .cards { scroll-behavior: smooth }
}

.blank {
  align-items: center;
  justify-content: center;
  max-width: none;
  padding: 1rem;
  border: 1px dashed var(--border);
  border-radius: 12px;
}

li { display: grid; flex: none; grid-template: 1rem 1fr / 106px; padding: 0 3px; border-left: 2px solid transparent }
.bar { border-left-color: #a8957d }

.margin { display: flex; justify-content: space-between; gap: 0.3rem; margin: 0; padding-inline: 0.2rem; font-size: 0.75rem; line-height: 1rem; white-space: nowrap }
.margin > * { overflow: hidden; text-overflow: ellipsis }
.margin span { color: var(--muted-foreground) }
.margin b { color: var(--cream) }

.chord {
  position: relative;
  display: grid;
  justify-items: center;
  justify-content: center;
  gap: 0.15rem;
  width: 106px;
  height: 100%;
  padding: 0.4rem 0.3rem;
  border: 1px solid rgb(255 255 255 / 0.08);
  border-radius: 12px;
  outline-offset: -3px;
  background: rgb(255 255 255 / 0.035);
  color: var(--cream);
  transition: background 150ms, border-color 150ms;
}

.chord:hover { background: rgb(255 255 255 / 0.08) }
.chord[aria-current] { border-color: currentColor; background: rgb(240 173 78 / 0.14); color: var(--amber) }
.chord.silent { border: 1px dashed currentColor; color: var(--silent) }

strong {
  max-width: 96px;
  overflow: hidden;
  font: 600 1.2rem / 1.4 var(--font-heading);
  text-overflow: ellipsis;
  white-space: nowrap;
}

.trouble { display: grid; place-content: center; justify-items: center; gap: 0.3rem; height: 4.5rem; font-size: 0.75rem }
.trouble :global(svg) { width: 1.5rem; height: 1.5rem }
.pinned { position: absolute; top: 0.3rem; right: 0.3rem; rotate: 35deg }
