.landing { display: grid; align-content: center; gap: 2.25rem 5rem; max-width: 66rem; min-height: 100dvh; margin-inline: auto; padding: 2rem 1.25rem }
.pitch { display: grid; justify-items: start; gap: 1.1rem }
.pitch h1 { font-size: clamp(2.1rem, 5vw, 3.3rem); line-height: 1.08 }
.pitch p { color: var(--muted-foreground); font-size: 1.2rem }
.entrance > p { text-align: center }

.steps { display: grid; gap: 1.25rem; margin: 0; padding: 0; list-style: none }
.steps li { display: flex; align-items: center; gap: 1rem; margin: 0 }
.step-icon { display: grid; flex: none; place-items: center; width: 2.9rem; height: 2.9rem; border-radius: 50%; background: var(--selected); color: var(--primary-text) }
.step-icon :global(svg) { width: 1.35rem; height: 1.35rem }

@media (min-width: 56rem) {
  .landing { grid-template-columns: 1fr 23rem }
  .entrance { grid-area: 1 / 2 / 3; align-self: center }
}
