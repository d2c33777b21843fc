/* Its height is fixed, so that the strings don't move as the lyrics change. At any width there's room
   for two lines of about 60 letters, which take up to 32 em in a wide font. */
.prompt { display: flex; gap: 0.25rem 1.5rem; height: 3rem }

.lyrics {
  container-type: inline-size;
  display: flex;
  flex: 1;
  flex-wrap: wrap;
  align-content: safe center;
  gap: 0 1.5em;
  min-width: 33rem;
  overflow-y: auto;
  font: 1.25rem / 1.5rem var(--font-heading);
  color: var(--cream);
  overflow-wrap: anywhere;
  scrollbar-width: thin;
}

.lyrics p { font-size: min(1em, 100cqi / 32) }
.lyrics.long { font-size: 0.95rem; line-height: 1rem }

p { max-width: none; margin: 0 }
.place { display: grid; align-content: center; min-width: 0; max-width: 45%; margin-left: auto; text-align: right }
.place p { overflow: hidden; color: var(--muted-foreground); text-overflow: ellipsis; white-space: nowrap }
.round { font-size: 0.8rem }
strong { font: 600 1.3rem / 1.3 var(--font-heading); color: var(--cream) }

/* The lyrics have a row of the song's grid to themselves. */
@media (700px < width <= 1100px) {
  .prompt { display: contents }
  .lyrics { order: 1; grid-column: 1 / -1; height: 3rem }
  .place { height: 3rem; max-width: 100% }
}

/* Each line can take two rows. */
@media (max-width: 700px) {
  .prompt { flex-direction: column; height: auto }
  .lyrics { flex: none; min-width: 0; height: 5.6rem; font-size: min(1.1rem, 5vw); line-height: 1.4rem }
  .lyrics p { font-size: 1em }
  .place { display: flex; align-items: baseline; justify-content: space-between; gap: 1rem; max-width: none; margin: 0 }
  .next { flex: none; max-width: 50% }
}
