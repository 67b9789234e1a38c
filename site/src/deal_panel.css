hgroup h2 { font: 700 1.5rem/1.2 var(--font-heading) }

.partner { display: grid; gap: 0.5rem; padding: 0; list-style: none }
.partner li {
  display: grid;
  grid-template-columns: 2rem minmax(0, 1fr);
  place-items: center start;
  gap: 0.625rem;
  margin: 0;
  overflow-wrap: anywhere;
}
.partner :global(svg) { justify-self: center; color: var(--muted-foreground) }
