.introduction {
  display: grid;
  grid-template-columns: repeat(auto-fit, minmax(min(100%, 20rem), 1fr));
  align-items: center;
  gap: 1.5rem 3rem;
  padding: clamp(1rem, 4vw, 2.5rem);
  border-radius: calc(var(--radius) * 2);
}
.introduction h1 { max-width: 11em; font-size: clamp(1.75rem, 4vw, 2.75rem); line-height: 1.1 }
.introduction h1 + p { font-size: 1.0625rem }

.search { display: grid; grid-template-columns: minmax(0, 1fr) auto; gap: 0.5rem }

.categories { display: flex; flex-wrap: wrap; gap: 0.375rem }
.categories button { flex: none; border-radius: 2rem }
.categories button[aria-pressed=true] { color: var(--primary-foreground); background: var(--primary) }

#item-count { outline: none; scroll-margin-top: 14rem }

.cards {
  display: grid;
  grid-template-columns: repeat(auto-fill, minmax(min(45%, 14rem), 1fr));
  gap: 1.75rem 1rem;
  padding: 0;
  list-style: none;
}
.cards li, .cards p { margin: 0 }
.cards a { display: grid; grid-template-columns: minmax(0, 1fr); color: inherit; text-decoration: none }
.cards a:hover h2 { color: var(--primary-text); text-decoration: underline }
.cards h2 { margin: 0.625rem 0 0; font: 500 1rem/1.3 var(--font-sans) }
.cards strong { font-size: 1.125rem }
.cards small { color: var(--muted-foreground) }

@media (width < 40rem) {
  .categories { flex-wrap: nowrap; overflow-x: auto; padding-block: 0.25rem }
}
