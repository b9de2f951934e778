@import "stet/look";

/* A rosette's blue, on the warm white of a certificate. */
@palette { color: #2747a8; gray: warm }

:root {
  --font-size: 15px;
  --font-heading: "Iowan Old Style", "Palatino Linotype", Charter, Georgia, serif;
  --gold: light-dark(#d99a0b, #f0b93a);
}

.account { display: flex; align-items: center; gap: 0.5rem; color: inherit; text-decoration: none }
.cards { display: grid; gap: 1rem; grid-template-columns: repeat(auto-fill, minmax(min(20rem, 100%), 1fr)) }
.cards > .card > :not(dialog) { margin-block: 0 }
.short-form { max-width: 30rem }
.pair { display: grid; grid-template-columns: 1fr 1fr; gap: 0.75rem }
.rank { font-variant-numeric: tabular-nums; color: var(--muted-foreground); text-align: end }

/* The list of contests */
.contest { position: relative; display: flex; flex-direction: column; gap: 0.75rem }
.contest:hover { border-color: var(--primary) }
.contest > header { display: flex; align-items: start; justify-content: space-between; gap: 0.75rem }
.contest h2 a { color: inherit; text-decoration: none; overflow-wrap: anywhere }
.contest h2 a::after { content: ""; position: absolute; inset: 0 }
.to-do { padding: 0.5rem 0.75rem; border-radius: var(--radius); font-weight: 600; background: color-mix(in srgb, var(--gold) 20%, transparent) }
.first-steps { text-align: start; line-height: 2 }

/* A contest's places, each drawn as a block */
.flow > .seats { margin-block: 1.25rem }
.flow > .alert { max-width: none }
.seats { margin: 0; --seat: var(--border) }
.seats .accepted { --seat: var(--primary) }
.seats .offered { --seat: var(--gold) }
.seats > div { display: flex; gap: 3px }
.seats > .crowded { gap: 0; border-radius: 3px; overflow: hidden }
.seat { flex: 1; height: 0.875rem; border-radius: 3px; background: var(--seat); print-color-adjust: exact }
.crowded .seat { border-radius: 0 }
.seats figcaption { display: flex; flex-wrap: wrap; gap: 0 1rem; margin-top: 0.5rem; color: var(--foreground) }
.seats figcaption span::before {
  content: ""; display: inline-block; width: 0.6em; height: 0.6em; margin-inline-end: 0.4em;
  border-radius: 2px; background: var(--seat);
}

/* A contest */
.back { align-self: start; color: var(--muted-foreground); text-decoration: none; margin-bottom: 0.5rem }
.note { white-space: pre-line; overflow-wrap: anywhere; padding-inline-start: 0.75rem; border-inline-start: 3px solid var(--border) }
.badge.is-accepted { background: var(--primary); color: var(--primary-foreground) }
.badge.is-offered { background: color-mix(in srgb, var(--gold) 38%, var(--background)); color: var(--foreground) }
.badge:is(.is-declined, .is-lapsed) { background: none; color: var(--muted-foreground); outline: 1px dashed }
tr:has(.mine) { --row-background: color-mix(in srgb, var(--primary) 7%, var(--background)) }
td b { font-weight: 600 }
@media (max-width: 40rem) {
  .order :is(th, td) { padding-inline: 0.375rem; white-space: normal }
}
.rules { max-width: 44rem; line-height: 1.6 }
.rules li + li { margin-top: 0.5rem }

/* A coach's own students */
.team { display: grid; gap: 0.5rem; margin: 0 0 1rem; padding: 0; list-style: none }
.team li {
  display: flex; flex-wrap: wrap; align-items: center; gap: 0.5rem 1rem; padding: 0.75rem 1rem;
  border: 1px solid var(--border); border-radius: var(--radius); background: var(--card);
}
.team li.is-offered { border-color: var(--gold); background: color-mix(in srgb, var(--gold) 9%, var(--card)) }
.team li > div:first-of-type { flex: 1 1 13rem; min-width: 0 }
.team h3 { margin: 0; overflow-wrap: anywhere }
.team p { margin: 0.125rem 0 0; max-width: 46rem; color: var(--muted-foreground) }
.team .due { color: var(--foreground) }
.team .late { color: var(--destructive) }
.finish { align-self: start; width: 3rem; font: 600 1.125rem/1.3 var(--font-heading); color: var(--muted-foreground) }
.answers { margin-inline-start: auto }
.early { display: grid; gap: 0.25rem; justify-items: end }
.early .row { --gap: 0.5rem; justify-content: end }
.early [aria-pressed=true] { border-color: var(--primary); color: var(--primary) }
.early-note { display: block; color: var(--muted-foreground) }

/* A confirmation's warning follows a blank line, and a name in it may be one long word. */
dialog.confirm { overflow-wrap: anywhere }
dialog.confirm p { white-space: pre-line; color: var(--foreground) }

/* The history */
.history { margin: 0 0 1rem; padding: 0 0 0 0.25rem; list-style: none }
.history > li { position: relative; margin: 0; padding: 0 0 1.25rem 1.25rem; border-inline-start: 2px solid var(--border) }
.history > li:last-child { border-color: transparent }
.history > li::before {
  content: ""; position: absolute; inset-inline-start: -6px; top: 0.35em; width: 10px; height: 10px;
  border-radius: 50%; background: var(--primary);
}
.history p { display: flex; flex-wrap: wrap; gap: 0 0.75rem; margin: 0; max-width: none }
.history ul { margin: 0.25rem 0 0; padding: 0; list-style: none }

/* The editor */
.editor { display: grid; gap: 2rem; align-items: start; max-width: none }
.preview:empty { display: none }
.preview ul { margin: 0.25rem 0 0; max-height: 8rem; overflow: auto }
.paste { width: 36rem }
.paste textarea { min-height: 12rem; max-height: 45dvh }
.editor footer { display: flex; justify-content: end; gap: 0.5rem }
.finisher { flex: 1; display: grid; grid-template-columns: 2.25rem 1fr 1fr 4.5rem; gap: 0.75rem; align-items: center }
.finisher b { font-weight: 600; overflow-wrap: anywhere }
.finisher .buttons { display: flex; justify-content: end }
.finisher :is(input, select) { width: 100%; min-width: 0 }
@media (max-width: 40rem) {
  .finisher { grid-template-columns: 1.75rem 1fr auto; gap: 0.125rem 0.5rem }
  .finisher > :nth-child(3) { grid-area: 2 / 2 }
}
@media (min-width: 60rem) {
  .editor { grid-template-columns: 1fr 23rem }
  .editor > aside { position: sticky; top: 5rem; max-height: calc(100dvh - 6rem); overflow: auto }
}

/* Schools */
.school { display: flex; flex-direction: column; gap: 0.5rem }
.school > header { display: flex; align-items: center; justify-content: space-between; gap: 0.5rem }
.school h2 { overflow-wrap: anywhere }
.cards > .school > .small { margin-top: auto; align-self: start }

/* Signing in */
.welcome {
  display: flex; flex-wrap: wrap; gap: 2rem 5rem; place-content: center; align-items: center;
  min-height: 100dvh; padding: 1.5rem;
}
.welcome > :first-child { max-width: 26rem }
.welcome h1 { font-size: 2.75rem; line-height: 1.1 }
.welcome h1 + p { font-size: 1.125rem; color: var(--muted-foreground) }
.welcome .sign-in { margin: 0 }
.emblem { width: 3.5rem; height: 3.5rem; color: var(--gold) }
.sign-in { width: 100%; max-width: 24rem; margin-inline: auto }
.signed-out { visibility: hidden }
.sign-in-again { width: 26rem; border: 0; background: none; box-shadow: none }
.sign-in-again[open] { display: grid; gap: 1rem }
.sign-in-again > .row { order: -1 }
.sign-in-again::backdrop { background: var(--background) }
fieldset[name=code] { display: contents }
