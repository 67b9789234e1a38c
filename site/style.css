@import "stet/look";

@palette { color: #5b3cc4; gray: warm }

:root {
  --radius: 0.75rem;
  --font-size: 0.9375rem;
  --font-heading: "Iowan Old Style", "Palatino Linotype", Charter, Georgia, serif;

  /* Wherever the two figures are drawn, the seller's is violet and the buyer's is amber. */
  --seller: #8b6cf0;
  --buyer: #f5a524;
}

.brand { font-family: var(--font-heading); font-size: 1.125rem; white-space: nowrap }
.brand img { width: 1.75rem; height: 1.75rem }
main { overflow-wrap: break-word }
/* What's in a row may not shrink, so a long area, name or title would widen the page. */
main .row > * { max-width: 100%; overflow-wrap: anywhere }
main > .stats { margin-bottom: 1.5rem }
.short-form { max-width: 28rem }

.sign-in-dialog { width: 24rem; padding: 0; border: 0; background: none }
.sign-in { width: 100%; max-width: 24rem; margin-inline: auto }
.signed-out { visibility: hidden }
.sign-in-again { width: 26rem; border: 0; background: none; box-shadow: none }
.sign-in-again[open] { display: grid; gap: 1rem }
.sign-in-again > .row { order: -1 }
.sign-in-again::backdrop { background: var(--background) }
fieldset[name=code] { display: contents }

/* An item with no photo gets its category's icon, on that category's color. */
.cover {
  display: grid;
  place-items: center;
  aspect-ratio: 4 / 3;
  overflow: hidden;
  border-radius: var(--radius);
  color: light-dark(oklch(50% 0.1 var(--tint)), oklch(80% 0.09 var(--tint)));
  background: light-dark(oklch(94% 0.035 var(--tint)), oklch(30% 0.04 var(--tint)));
}
.cover img { width: 100%; aspect-ratio: 4 / 3; object-fit: cover }
.cover svg { width: 34%; height: auto; stroke-width: 1.25 }
.cover-furniture { --tint: 55 }
.cover-home { --tint: 140 }
.cover-electronics { --tint: 250 }
.cover-sports { --tint: 180 }
.cover-music { --tint: 20 }
.cover-clothing { --tint: 335 }
.cover-kids { --tint: 100 }
.cover-books { --tint: 295 }
.cover-tools { --tint: 215 }
.cover-other { --tint: 80 }

.two-panes {
  display: grid;
  grid-template-columns: repeat(auto-fit, minmax(min(100%, 22rem), 1fr));
  align-items: start;
  gap: 1.5rem;
  max-width: none;
}
.pair { display: grid; grid-template-columns: repeat(2, minmax(0, 1fr)); align-items: start; gap: 1rem }
.well { padding: 1rem; border-radius: var(--radius); background: var(--muted) }
.aside { display: flex; gap: 0.5rem; font-size: 0.875rem; color: var(--muted-foreground) }
.aside svg { flex: none; width: 1rem; height: 1rem; margin-top: 0.15rem }
textarea.tall { min-height: 8rem }

/* The seller's color runs into the buyer's. */
.sunrise {
  background: linear-gradient(
    110deg,
    color-mix(in srgb, var(--seller) 18%, var(--background)),
    color-mix(in srgb, var(--buyer) 20%, var(--background))
  );
}

.item-link { display: flex; align-items: center; gap: 0.75rem; font-weight: 500; color: inherit; text-decoration: none }
.item-link:hover { color: var(--primary-text); text-decoration: underline }
.item-link .cover { flex: none; width: 3.25rem; border-radius: 0.375rem }
.item-link .cover svg { width: 45%; stroke-width: 1.75 }

.thumbnails img { width: 4.5rem; aspect-ratio: 4 / 3; object-fit: cover; border-radius: 0.375rem }
