.health h2 { font: 700 1.35rem var(--font-heading) }
.health dl { display: grid; grid-template-columns: repeat(4, 1fr); gap: 1rem 0.5rem; margin: 0 }
.health dl > div { display: flex; flex-direction: column-reverse; justify-content: flex-end }
.health dt { color: var(--muted-foreground) }
.health dd { margin: 0; color: var(--ink); font-size: 1.9rem; font-weight: 600; line-height: 1.2 }

.tally-bar { display: flex; gap: 3px; height: 0.75rem }
.tally-bar:empty { border-radius: 1rem; background: var(--secondary) }
.tally-bar span { border-radius: 1rem; background: var(--fill) }

.up-next ol { display: grid; gap: 0.85rem; margin: 0; padding: 0; list-style: none; counter-reset: question }
.up-next li { display: flex; align-items: center; gap: 0.75rem; margin: 0; counter-increment: question }
.up-next li::before { content: counter(question); display: grid; flex: none; place-items: center; width: 1.9rem; height: 1.9rem; border-radius: 50%; background: var(--selected); color: var(--primary-text); font-weight: 700 }
.up-next li > div { display: grid; flex: 1; justify-items: start; min-width: 0; overflow-wrap: anywhere }
.up-next li a { color: inherit; font-weight: 600; text-decoration: none }
.up-next li a:hover { text-decoration: underline }
.unused button { font-size: inherit }
