.caption { display: flex; flex-wrap: wrap; align-items: center; gap: 0.5rem 1.5rem }
.holding { display: flex; flex: 1 1 20rem; align-items: center; gap: 1rem; min-width: 0; min-height: 3rem }

h2 {
  flex: none;
  max-width: 50%;
  overflow: hidden;
  margin: 0;
  font: 600 2.4rem / 1.2 var(--font-heading);
  color: var(--amber);
  text-overflow: ellipsis;
  white-space: nowrap;
}

h2.silent { color: var(--silent) }
p { color: var(--cream); font-size: 0.95rem }

@media (max-width: 700px) {
  .row, .next { flex: 1 1 auto }
}
