rect { fill: var(--finger); stroke: rgb(0 0 0 / 0.55); stroke-width: 2 }
text { fill: var(--ink); font-size: 18px; font-weight: 700; text-anchor: middle; dominant-baseline: central }

.lifted { opacity: 0.35; scale: 0.75 }

@media (prefers-reduced-motion: no-preference) {
  .finger, rect { transition: all 280ms cubic-bezier(0.3, 0.8, 0.3, 1) }
}
