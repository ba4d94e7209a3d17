.drawing { margin: 0; padding: 0; overflow: hidden; min-width: 0 }
.scroller { overflow-x: auto; scrollbar-color: var(--tape) transparent }
.lanes { padding-bottom: 0.5rem; overflow: clip }
.lane { display: grid; grid-template-columns: 7.5rem 1fr }
.strip { position: relative }
.strip > * { position: absolute }

/* The names stay in view while the line scrolls under them. */
.lane-name {
  position: sticky;
  left: 0;
  z-index: 3;
  display: flex;
  align-items: center;
  justify-content: start;
  padding: 0 0 0 0.9rem;
  min-height: 0;
  border-radius: 0;
  background: var(--card);
  color: var(--muted-foreground);
  font-size: 0.8rem;
  white-space: nowrap;
}
.lane-name[aria-pressed=true] { color: var(--primary-text); font-weight: 700 }
.feet { flex-direction: column; align-items: start; justify-content: center; gap: 1.5rem; font-weight: 600 }
.feet > :first-child { color: var(--left-foot) }
.feet > :last-child { color: var(--right-foot) }

.bare { --footprint-size: 3.5rem; display: grid; justify-items: center; gap: 0.5rem; padding: 2.5rem 1rem; border-radius: var(--radius); text-align: center }
.bare > * { margin: 0 }

.ground {
  height: 10.5rem;
  background: linear-gradient(var(--tape), var(--tape)) center / 100% 1px no-repeat, var(--rock);
}
.band { top: 0; bottom: 0 }
.sand { background: var(--sand-grains), var(--sand) }
.band.sand { mask: linear-gradient(90deg, transparent, #000 min(1.6rem, 30%), #000 calc(100% - min(1.6rem, 30%)), transparent) }
.puzzle { background: repeating-linear-gradient(135deg, var(--tape) 0 1px, transparent 1px 7px) }
.band.puzzle { opacity: 0.6 }

.mark {
  --footprint-size: 100%;
  display: flex;
  align-items: center;
  min-width: 0.4rem;
  max-width: 2.6rem;
  min-height: 0;
  padding: 0.15rem 0;
  translate: -50%;
  font-size: 0.72rem;
  font-weight: 600;
  white-space: nowrap;
  transition: opacity 0.2s;
}
.mark.left { bottom: 52%; flex-direction: column-reverse }
.mark.right { top: 52%; flex-direction: column }
.name { max-width: 4.5rem; overflow: hidden; text-overflow: ellipsis }
.squeezed .name { display: none }
.squeezed .dot { width: 0.35rem; height: 0.35rem }
.mark.ruled-out { opacity: 0.45 }
.flag { color: var(--primary-text); fill: currentColor }
.mark.faded { opacity: 0.15 }

.ruler { height: 2rem; border-top: 1px solid var(--tape) }
.tick { translate: -50%; padding-top: 0.4rem; color: var(--muted-foreground); font-size: 0.75rem }
.tick::before { content: ""; position: absolute; top: 0; left: 50%; height: 0.35rem; border-left: 1px solid var(--tape) }

.season .strip { height: 1.7rem; background: linear-gradient(var(--border), var(--border)) center / 100% 1px no-repeat }
.dot { width: 0.6rem; height: 0.6rem; border-radius: 50%; translate: -50% -50% }
.dot.left { top: 36%; background: var(--left-foot) }
.dot.right { top: 64%; background: var(--right-foot) }

figcaption {
  --footprint-size: 1.35rem;
  display: flex;
  flex-wrap: wrap;
  gap: 0.4rem 1.25rem;
  margin: 0;
  padding: 0.6rem 0.9rem;
  border-top: 1px solid var(--border);
  color: var(--muted-foreground);
  font-size: 0.8rem;
}
figcaption > * { display: flex; align-items: center; gap: 0.4rem }
figcaption > label { font-size: inherit }
.extent { margin-inline-start: auto }
.swatch { width: 1.35rem; height: 0.95rem; border: 1px solid var(--border); border-radius: 3px }

@media (width < 40rem) {
  .lane { grid-template-columns: 6.25rem 1fr }
  .lane-name { padding-left: 0.5rem; font-size: 0.72rem }
}
