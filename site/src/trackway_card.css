.trackway { position: relative; display: grid; gap: 0.75rem }
.trackway:hover { border-color: var(--primary) }
header { display: flex; flex-wrap: wrap; align-items: start; gap: 0.4rem; margin: 0 }
hgroup { flex: 1 1 10rem; overflow-wrap: anywhere }
h2 { font: 700 1.25rem var(--font-heading) }
h2 a { color: inherit; text-decoration: none }

/* The whole card is the link. */
h2 a::after { content: ""; position: absolute; inset: 0; z-index: 1 }

.sketch {
  position: relative;
  display: grid;
  place-items: center;
  height: 4.5rem;
  border-radius: var(--radius);
  background: var(--sand-grains), var(--rock);
  color: var(--muted-foreground);
}
.mark { --footprint-size: 100%; position: absolute; display: flex; min-width: 4px; max-width: 2rem; translate: -50% }
.mark.left { bottom: 51% }
.mark.right { top: 51% }

.facts { display: flex; flex-wrap: wrap; gap: 0.15rem 1.1rem; margin: 0; color: var(--muted-foreground); font-size: 0.85rem }
