dl { display: grid; grid-template-columns: repeat(3, minmax(0, 1fr)); gap: 0; margin: 0 }
dl > div { display: block }
dt { font-size: 0.8125rem; color: var(--muted-foreground) }
dd { margin: 0; font-weight: 600 }
