.sections { display: flex; gap: 6px; min-height: 1.9rem; overflow-x: auto; scrollbar-width: thin }

.section {
  display: flex;
  flex: 1 0 0;
  align-items: center;
  justify-content: center;
  gap: 0.3rem;
  min-width: 104px;
  max-width: 11rem;
  height: 1.9rem;
  min-height: 0;
  padding: 0 0.5rem;
  border: 1px solid transparent;
  border-radius: 1rem;
  outline-offset: -3px;
  background: rgb(255 255 255 / 0.06);
  color: var(--cream);
  font-size: 0.85rem;
  white-space: nowrap;
}

span { overflow: hidden; text-overflow: ellipsis }
small { flex: none; color: inherit; font-size: 0.7rem }

.section:hover { background: rgb(255 255 255 / 0.12) }
.section[aria-current] { border-color: currentColor; background: rgb(240 173 78 / 0.14); color: var(--amber) }
.section.silent { border: 1px dashed currentColor; background: none; color: var(--silent); opacity: 1 }
