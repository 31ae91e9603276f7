.timeline { margin: 0; padding: 0; list-style: none }
li { position: relative; display: flex; gap: 0.9rem; margin: 0; padding-bottom: 1.25rem }
li:not(:last-child)::before { content: ""; position: absolute; inset: 2.25rem auto 0.25rem calc(1rem - 1px); border-left: 2px solid var(--border) }
li > div { display: grid; gap: 0.15rem; min-width: 0; max-width: 42rem; padding-top: 0.3rem; overflow-wrap: anywhere }
q { white-space: pre-line }
.mark { display: grid; flex: none; place-items: center; width: 2rem; height: 2rem; border-radius: 50%; background: var(--tint); color: var(--ink) }
