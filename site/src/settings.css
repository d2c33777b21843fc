.settings {
  display: flex;
  flex-wrap: wrap;
  gap: 0.9rem clamp(0.6rem, 1.5vw, 1.75rem);
  padding-top: 0.8rem;
  border-top: 1px solid rgb(255 255 255 / 0.08);
}

.group { display: grid; grid-template-rows: auto 1fr; align-items: center; gap: 0.35rem }
.tuning { flex: 1 1 auto }

h3 {
  margin: 0;
  color: var(--muted-foreground);
  font-size: 0.7rem;
  letter-spacing: 0.09em;
  text-transform: uppercase;
}

.rhythm { display: contents }
.tempo { width: 5rem }

.presets { width: 9.5rem }
small { margin-left: auto; padding-left: 1.5rem }

.stepper { display: flex; align-items: center; border-radius: 10px; background: rgb(255 255 255 / 0.06) }
.stepper button { color: var(--muted-foreground); touch-action: manipulation }
output { min-width: 3.2rem; color: var(--cream); text-align: center }

.pegs { display: flex; gap: 0.35rem }
.pegs .stepper { flex: 1; flex-direction: column-reverse }
.pegs button { width: 100%; height: 1.6rem; min-height: 0 }
.pegs output { min-width: 3rem; font: 600 1.2rem / 1.4 var(--font-heading) }
sub { color: var(--muted-foreground); font: 0.7rem / 0 var(--font-sans) }

@media (max-width: 700px) {
  .presets, .pegs { width: 100% }
  .pegs output { min-width: 0 }
  .pegs button { height: 2.25rem; min-width: 0 }
}
