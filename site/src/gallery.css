.frame { aspect-ratio: 4 / 3; overflow: hidden; border-radius: var(--radius); background: var(--muted) }

.strip { display: grid; grid-template-columns: repeat(6, minmax(0, 1fr)); gap: 0.5rem; margin-top: 0.5rem }
.strip button { padding: 0; overflow: hidden; border: 2px solid transparent; border-radius: 0.5rem }
.strip button[aria-pressed=true] { border-color: var(--primary) }
.strip img { display: block; width: 100%; aspect-ratio: 4 / 3; object-fit: cover }

.no-photo :global(.cover) { aspect-ratio: 2 / 1 }
.no-photo :global(.cover svg) { width: 22% }
