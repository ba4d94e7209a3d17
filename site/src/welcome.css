.welcome {
  display: grid;
  grid-template-columns: repeat(auto-fit, minmax(min(22rem, 100%), 1fr));
  place-content: center;
  align-items: center;
  gap: 2.5rem;
  min-height: 100dvh;
  max-width: 64rem;
  margin-inline: auto;
  padding: 1.5rem;
}
h1 { font-size: clamp(2rem, 5vw, 2.75rem); line-height: 1.1 }
p { margin-block: 1rem 1.75rem; color: var(--muted-foreground); font-size: 1.1rem }

.walk { --footprint-size: 100%; display: flex; height: 8.5rem; padding-inline: 1rem; border-radius: 1rem; background: var(--rock) }
.walk > span { display: flex; flex: 1; min-width: 0; padding-block: 0.9rem }
.left { align-items: start }
.right { align-items: end }
.buried { background: var(--sand-grains), var(--sand); box-shadow: 0 0 0.9rem 0.4rem var(--sand); clip-path: inset(0 -2rem) }
