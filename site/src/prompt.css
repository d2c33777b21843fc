/* Its height is fixed, so that the strings don't move as the lyrics change. */
.prompt { display: flex; gap: 0.25rem 1.5rem; height: 3rem }

.lyrics {
  display: flex;
  flex: 1;
  flex-wrap: wrap;
  align-content: safe center;
  gap: 0 1.5em;
  min-width: 0;
  overflow-y: auto;
  font: 1.25rem / 1.5rem var(--font-heading);
  color: var(--cream);
  overflow-wrap: anywhere;
  scrollbar-width: thin;
}

.lyrics.long { font-size: 0.95rem; line-height: 1rem }

p { max-width: none; margin: 0 }
.place { display: grid; align-content: center; max-width: 45%; margin-left: auto; text-align: right }
.place p { overflow: hidden; color: var(--muted-foreground); text-overflow: ellipsis; white-space: nowrap }
.round { font-size: 0.8rem }
strong { font: 600 1.3rem / 1.3 var(--font-heading); color: var(--cream) }

@media (max-width: 700px) {
  .prompt { flex-direction: column; height: auto }
  .lyrics { flex: none; height: 4.2rem; font-size: 1.1rem; line-height: 1.4rem }
  .place { display: flex; align-items: baseline; justify-content: space-between; gap: 1rem; max-width: none; margin: 0 }
  .next { flex: none; max-width: 50% }
}
