.question-heading { display: flex; align-items: center; gap: 0.8rem }
.question-heading h2 { font: 700 1.3rem var(--font-heading) }
.question-number { display: grid; flex: none; place-items: center; width: 2.25rem; height: 2.25rem; border-radius: 50%; background: var(--selected); color: var(--primary-text); font-weight: 700 }
.question-heading > div { flex: 1; min-width: 0 }
.note { white-space: pre-line }

.choices { display: grid; grid-template-columns: 1fr 1fr 1.15fr; gap: 0.5rem; margin: 0; padding: 0; border: 0 }
.choice { position: relative; display: flex; flex-direction: column; align-items: center; justify-content: center; gap: 0.35rem; min-height: 5rem; padding: 0.5rem 0.15rem; border: 2px solid var(--border); border-radius: var(--radius); font-size: 0.9rem; font-weight: 600; text-align: center; cursor: pointer }
.choice input { position: absolute; inset: 0; width: 100%; height: 100%; margin: 0; opacity: 0; cursor: pointer }
.choice :global(svg) { width: 1.6rem; height: 1.6rem; color: var(--ink) }
.choice:hover { border-color: var(--ink) }
.choice:has(:checked) { border-color: var(--ink); background: var(--tint); color: var(--ink) }
.choice:has(:focus-visible) { outline: 2px solid var(--ring); outline-offset: 2px }
button { width: 100%; min-height: 3rem; font-size: 1.05rem }
