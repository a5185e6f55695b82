.guide { padding: 0.9rem 1.1rem }
header { display: flex; align-items: baseline; justify-content: space-between; gap: 0.5rem }
h2 { margin: 0; font-size: 1.15rem }
p { margin: 0; color: var(--muted-foreground) }
strong { display: block; color: var(--foreground) }
em { color: var(--gold); font-style: normal; font-weight: 600 }

.example { display: grid; grid-template-columns: 1fr 7.25rem 1fr; align-items: center; gap: 0.4rem; margin-block: 0.5rem }
.example p:first-child { text-align: end }
