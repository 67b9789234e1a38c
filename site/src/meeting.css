.meeting { display: grid; gap: 0.5rem }

/* The line runs between the middles of the outer columns, and has a dot at each end. */
.track {
  display: flex;
  align-items: center;
  justify-content: space-between;
  margin-inline: calc(100% / 6 - 0.5rem);
  background: linear-gradient(90deg, var(--seller) 50%, var(--buyer) 50%) center / 98% 4px no-repeat;
}
.track::before, .track::after { content: ""; width: 1rem; height: 1rem; border-radius: 50% }
.track::before { background: var(--seller) }
.track::after { background: var(--buyer) }
.track span {
  display: grid;
  place-items: center;
  width: 3rem;
  height: 3rem;
  border-radius: 50%;
  color: var(--primary-foreground);
  background: var(--primary);
}
.track :global(svg) { width: 1.6rem; height: 1.6rem }

.meeting :global(dl) { text-align: center }
.meeting :global(dd) { font-size: 1.125rem }
.meeting :global(.middle dd) { font-size: 1.5rem; line-height: 1.2; color: var(--primary-text) }
