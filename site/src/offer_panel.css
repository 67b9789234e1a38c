.tries { display: grid; grid-template-columns: repeat(3, minmax(0, 1fr)); gap: 0.5rem; padding: 0; list-style: none }
.tries li {
  display: grid;
  margin: 0;
  padding: 0.625rem 0.25rem;
  border: 2px dashed var(--border);
  border-radius: var(--radius);
  color: var(--muted-foreground);
  text-align: center;
}
.tries s, .tries b { font-size: 1.125rem; font-weight: 600; overflow-wrap: anywhere }
.tries .spent { border-color: transparent; background: var(--muted) }
.tries [aria-current] {
  border: 2px solid var(--buyer);
  color: var(--foreground);
  background: color-mix(in srgb, var(--buyer) 12%, transparent);
}

/* This stays in the page while it's empty, so that a screen reader announces the first refusal. */
.answer:empty { position: absolute }
form button { width: 100% }
