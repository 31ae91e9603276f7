@import "stet/look";

/* Sea blue on warm paper, which leaves green, amber and red free to say how a thing is doing. */
@palette { color: #1d6483; gray: warm }

:root {
  --radius: 0.75rem;
  --font-heading: "Iowan Old Style", "Palatino Linotype", Palatino, Charter, Georgia, serif;
  --paper: light-dark(#faf7f1, var(--background));
}

body { background: var(--paper) }
h1, h2, h3, p, small { overflow-wrap: anywhere }
h1, h2, h3, p { margin: 0 }

/* Cards and headings set the parts of a screen apart, so sections need no line above them. */
.flow > section:not(.card) { padding-top: 0; border-top: 0 }
.flow > section { margin-top: 2rem }
.flow > .alert { margin-block: 1rem }
.stack > header { margin: 0 }

/* The frame */
.brand { display: inline-flex; align-items: center; gap: 0.5rem; color: var(--primary-text); font: 700 1.15rem var(--font-heading); text-decoration: none }
.account-link { display: flex; align-items: center; gap: 0.5rem; color: inherit; text-decoration: none }
.back { display: inline-flex; align-items: center; gap: 0.35rem; color: var(--muted-foreground); text-decoration: none }
.back:hover { color: var(--foreground) }
.dead-end { padding-block: 20vh; text-align: center }

.house-heading { display: grid; gap: 0.4rem }
.flow > .house-heading + * { margin-top: 1.75rem }
.house-heading .back { justify-self: start }
.house-heading h1 { font-size: 2.1rem }
.house-heading nav { display: flex; gap: 1.75rem; margin-top: 0.5rem; border-bottom: 1px solid var(--border) }
.house-heading nav a { margin-bottom: -1px; padding-block: 0.6rem; border-bottom: 2px solid transparent; color: var(--muted-foreground); font-weight: 500; text-decoration: none }
.house-heading nav a:hover { color: var(--foreground) }
.house-heading nav a[aria-current] { border-color: var(--primary); color: var(--foreground) }

/* Forms */
.settings { --column-width: 22rem; --gap: 1rem; align-items: start }
.short-form { max-width: 28rem }
.field-pair { display: grid; grid-template-columns: repeat(auto-fit, minmax(10rem, 1fr)); gap: 1rem }
.interval { display: grid; gap: 0.5rem }

/* The list of houses */
.houses { display: grid; grid-template-columns: repeat(auto-fill, minmax(min(19rem, 100%), 1fr)); gap: 1rem; padding: 0; list-style: none }
.houses li { margin: 0 }
.houses a { height: 100%; color: inherit; text-decoration: none }
.houses a:hover { border-color: var(--primary) }

/* How a thing is doing */
.faulty, .says-faulty { --ink: var(--destructive); --tint: var(--destructive-soft); --fill: #d6503f }
.repaired { --ink: var(--primary-text); --tint: var(--selected); --fill: #3b8fb3 }
.overdue { --ink: var(--warning); --tint: var(--warning-soft); --fill: #e9ab3c }
.unconfirmed, .says-unused { --ink: var(--muted-foreground); --tint: var(--secondary); --fill: #9a948a }
.confirmed, .says-fine { --ink: var(--success); --tint: var(--success-soft); --fill: #4aa06c }
.flagged { font-family: var(--font-sans); vertical-align: -0.15em }
.standing, .verdict { background: var(--tint); color: var(--ink); font-family: var(--font-sans) }

.next-look { display: inline-flex; flex-wrap: wrap-reverse; align-items: center; gap: 0.2rem 0.6rem }
.next-look.overdue { color: var(--ink) }
.gauge { width: 5rem; height: 0.45rem; overflow: hidden; border-radius: 1rem; background: color-mix(in oklab, var(--fill) 28%, transparent) }
.gauge span { display: block; height: 100%; border-radius: inherit; background: var(--fill) }

.flow > .summary, .flow > .summary + section { margin-top: 1rem }
.summary { --column-width: 22rem; --gap: 1rem; align-items: stretch }

.fault { display: flex; flex-wrap: wrap; align-items: flex-start; gap: 0.75rem; padding: 1rem 1.25rem; border-color: color-mix(in oklab, var(--destructive) 35%, transparent) }
.fault > svg { width: 1.25rem; height: 1.25rem; color: var(--destructive) }
.fault > div { display: grid; flex: 1 1 14rem; gap: 0.25rem; min-width: 0; overflow-wrap: anywhere }
.fault h3 a { color: inherit; text-decoration: none }
.reports { margin: 0; padding: 0; list-style: none }
.reports li { display: grid; gap: 0.25rem; margin: 0 }
.reports li + li { margin-top: 0.5rem; padding-top: 0.5rem; border-top: 1px solid var(--border) }

.ideas button { border-radius: 2rem }
.thing-table { --background: var(--card); --row-background: var(--card) }
.thing-table :is(th, td) { text-align: start }
.thing-table th button { flex-direction: row }
.thing-table .row-link { font-weight: 600 }
.room, .resting { display: block; color: var(--muted-foreground); font-weight: 400 }
.thing-heading h2 { display: flex; flex-wrap: wrap; align-items: center; gap: 0.75rem; font-size: 1.4rem }
.facts { display: grid; grid-template-columns: repeat(auto-fit, minmax(11rem, 1fr)); gap: 1rem }
.facts dt { color: var(--muted-foreground) }
.facts dd { margin: 0.2rem 0 0; font-size: 1.05rem; font-weight: 500 }

/* The list of guests */
.cards { display: grid; gap: 0.75rem; padding: 0; list-style: none }
.cards:empty { display: none }
.cards > li { margin: 0 }
.stay { display: grid; gap: 0.9rem; padding: 1rem 1.25rem }
.stay-heading { display: flex; flex-wrap: wrap; align-items: center; gap: 0.5rem 0.9rem }
.asked { display: grid; grid-template-columns: repeat(auto-fit, minmax(min(15rem, 100%), 1fr)); gap: 0.75rem 1.5rem; padding: 0.9rem 0 0; border-top: 1px solid var(--border); list-style: none }
.asked li { display: grid; align-content: start; justify-items: start; gap: 0.3rem; margin: 0; overflow-wrap: anywhere }
.asked a { color: inherit; font-weight: 500; text-decoration: none }
.asked a:hover { text-decoration: underline }
.stay-name { flex: 1 1 14rem; min-width: 0 }
.stay-mail { font-size: smaller }
.stay-buttons { margin-inline-start: auto }
.message { padding: 1rem; border-radius: var(--radius); background: var(--secondary); white-space: pre-line; overflow-wrap: anywhere }

/* Signing in */
.sign-in { width: 100%; max-width: 24rem; margin-inline: auto }
.sign-in h2 { font: 700 1.4rem var(--font-heading) }
.sign-in button { width: 100% }
.sign-in a { justify-self: center }
.signed-out { visibility: hidden }
.sign-in-again { width: 26rem; border: 0; background: none; box-shadow: none }
.sign-in-again[open] { display: grid; gap: 1rem }
.sign-in-again > .row { order: -1 }
.sign-in-again::backdrop { background: var(--background) }
fieldset[name=code] { display: contents }
