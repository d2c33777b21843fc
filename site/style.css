@import "stet/look";

@palette { color: #f0ad4e; gray: warm }

:root {
  --font-heading: "Iowan Old Style", Palatino, Georgia, "Liberation Serif", serif;
  --radius: 10px;
  --amber: #f0ad4e;
  --cream: #f7ecd9;
  --ink: #1b120b;
  --silent: #ff9485;
}

body {
  min-height: 100dvh;
  background: radial-gradient(120% 70% at 65% 45%, #2c1e14, #14100d) #14100d;
}

main {
  display: grid;
  grid-template-columns: minmax(0, 1fr);
  gap: 0.75rem;
  max-width: 88rem;
  margin-inline: auto;
  background: none;
  padding: 0.9rem clamp(0.75rem, 2.5vw, 2rem);
}

/* A finger has the same color on the neck as in the diagrams. */
.finger-1 { --finger: #ffc15e }
.finger-2 { --finger: #7fdcc0 }
.finger-3 { --finger: #8fc4ff }
.finger-4 { --finger: #f0a6e0 }
