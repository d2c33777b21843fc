.stage {
  position: relative;
  overflow: clip;
  border-radius: 16px;
  outline: none;
  background: rgb(0 0 0 / 0.28);
  box-shadow: 0 0 0 1px rgb(255 255 255 / 0.06), 0 18px 40px -20px black;
  -webkit-user-select: none;
  user-select: none;
}

.instrument { position: relative }
.strings { position: absolute; inset: 0; width: 100%; cursor: pointer; touch-action: none; will-change: transform }

text { font-size: 16px; font-weight: 600; text-anchor: middle; dominant-baseline: central }

.string { color: #e6e6e2 }
.wound { color: #f0d09c }
.wire { fill: none; stroke: currentColor; stroke-linejoin: round }
.blur { fill: currentColor; opacity: 0.22 }
.glow { fill: var(--amber); opacity: 0.6 }
.post { fill: #a39a89 }
.open-note { fill: #cdb68c }
.cross { stroke: var(--silent); stroke-width: 3; stroke-linecap: round }
.pin { fill: var(--cream) }
.note { fill: var(--ink) }

.silent .wire { opacity: 0.35 }
.silent .pin { fill: #43291b }
.silent .note { fill: #cdb68c }

.capo { fill: #17181c; stroke: #a7adb8; stroke-width: 3 }

.hint {
  position: absolute;
  bottom: 3%;
  left: 73.5%;
  translate: -50%;
  display: flex;
  align-items: center;
  gap: 0.4rem;
  padding: 0.35rem 0.9rem;
  border-radius: 2rem;
  background: var(--cream);
  box-shadow: 0 4px 14px rgb(0 0 0 / 0.5);
  color: var(--ink);
  font-weight: 600;
  white-space: nowrap;
  pointer-events: none;
}

@media (max-width: 700px) {
  .instrument { width: 250%; translate: var(--slide) }
  .hint { inset: 0.5rem auto auto 50%; padding-block: 0.15rem }
}

@media (prefers-reduced-motion: no-preference) {
  .instrument { transition: translate 400ms }
}
