.question-heading { display: flex; align-items: center; gap: 0.8rem }
.question-heading h2 { font: 700 1.3rem var(--font-heading) }
.question-number { display: grid; flex: none; place-items: center; width: 2.25rem; height: 2.25rem; border-radius: 50%; background: var(--selected); color: var(--primary-text); font-weight: 700 }
p { overflow-wrap: anywhere }
