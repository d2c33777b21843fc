/* There's room for nine shapes in a row, so that 25 take no more rows than 24. */
.alternatives { width: min(64rem, 100vw - 1.5rem); max-width: none }

.own { display: flex; flex-flow: row wrap; align-items: center; gap: 0.4rem 0.6rem; max-width: none; margin-top: 1rem }
.own input { flex: 1 1 6rem; width: auto; min-width: 0; max-width: 11rem; font-size: 1rem }
.own .note { flex: 1 1 18rem }
.own p { margin: 0; max-width: none; font-size: 0.875rem }

.choices { display: grid; grid-template-columns: repeat(auto-fill, minmax(6.2rem, 1fr)); gap: 0.4rem; margin-block: 1rem }

.choice {
  display: grid;
  justify-content: center;
  justify-items: center;
  gap: 0.2rem;
  padding: 0.5rem 0;
  border: 1px solid transparent;
  border-radius: 12px;
}

.choice:hover { background: rgb(255 255 255 / 0.08) }
.choice[aria-pressed="true"] { border-color: var(--amber); background: rgb(240 173 78 / 0.14) }
