/* A guest is usually on a phone, with a bag in the other hand, so everything here is large. */
.checkout { min-height: 100dvh; font-size: 1.05rem }
.checkout > header { display: grid; justify-items: center; gap: 0.2rem; padding: 1.75rem 1rem 4.25rem; background: linear-gradient(160deg, #164e68, #2b86a3); color: white; text-align: center }
.checkout > header :global(svg) { width: 2rem; height: 2rem; margin-bottom: 0.4rem }
.checkout > header h1 { font-size: 2rem }
main { max-width: 34rem; margin: -2.75rem auto 0; padding: 0 1rem 3rem }
.notice h2 { font: 700 1.4rem var(--font-heading) }
.notice button { width: 100%; min-height: 3.25rem; font-size: 1.05rem }
blockquote { margin: 0; font-style: italic; white-space: pre-line; overflow-wrap: anywhere }
.count { font-weight: 600 }
progress { width: 100% }
.mail-choice { text-align: center }
