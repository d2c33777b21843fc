.alternatives { width: min(60rem, 100vw - 1.5rem); max-width: none }

.choices { display: grid; grid-template-columns: repeat(auto-fill, minmax(6.2rem, 1fr)); gap: 0.4rem; margin-block: 1rem }

.choice {
  display: grid;
  justify-content: center;
  justify-items: center;
  gap: 0.2rem;
  padding: 0.5rem 0;
  border: 1px solid transparent;
  border-radius: 12px;
}

.choice:hover { background: rgb(255 255 255 / 0.08) }
.choice[aria-pressed="true"] { border-color: var(--amber); background: rgb(240 173 78 / 0.14) }
