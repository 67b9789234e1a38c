@import "stet/look";

@palette { color: #5b3cc4; gray: warm }

:root {
  --radius: 0.75rem;
  --font-heading: "Iowan Old Style", "Palatino Linotype", Charter, Georgia, serif;

  /* Wherever the two figures are drawn, the seller's is violet and the buyer's is amber. */
  --seller: #8b6cf0;
  --buyer: #f5a524;
}

.brand { font-family: var(--font-heading); white-space: nowrap }
.brand img { width: 1.75rem; height: 1.75rem }
main { overflow-wrap: break-word }
.short-form { max-width: 28rem }

.sign-in-dialog { width: 24rem; padding: 0; border: 0; background: none }
.sign-in { width: 100%; max-width: 24rem; margin-inline: auto }
.signed-out { visibility: hidden }
.sign-in-again { width: 26rem; border: 0; background: none; box-shadow: none }
.sign-in-again[open] { display: grid; gap: 1rem }
.sign-in-again > .row { order: -1 }
.sign-in-again::backdrop { background: var(--background) }
fieldset[name=code] { display: contents }
