@import "stet/look";

/* A rosette's blue, on the warm white of a certificate. */
@palette { color: #2747a8; gray: warm }

:root {
  --font-heading: "Iowan Old Style", "Palatino Linotype", Charter, Georgia, serif;
  --gold: light-dark(#d99a0b, #f0b93a);
}

.account { display: flex; align-items: center; gap: 0.5rem; color: inherit; text-decoration: none }
.cards { display: grid; gap: 1rem; grid-template-columns: repeat(auto-fill, minmax(min(20rem, 100%), 1fr)) }
.short-form { max-width: 30rem }

/* Schools */
.school { display: flex; flex-direction: column; gap: 0.5rem }
.school > header { display: flex; align-items: center; justify-content: space-between; gap: 0.5rem }
.school h2 { overflow-wrap: anywhere }
.school > .small { margin-top: auto; align-self: start }

/* Signing in */
.welcome {
  display: flex; flex-wrap: wrap; gap: 2rem 5rem; place-content: center; align-items: center;
  min-height: 100dvh; padding: 1.5rem;
}
.welcome > :first-child { max-width: 26rem }
.welcome h1 { font-size: 2.75rem; line-height: 1.1 }
.welcome h1 + p { font-size: 1.125rem; color: var(--muted-foreground) }
.welcome .sign-in { margin: 0 }
.emblem { width: 3.5rem; height: 3.5rem; color: var(--gold) }
.sign-in { width: 100%; max-width: 24rem; margin-inline: auto }
.signed-out { visibility: hidden }
.sign-in-again { width: 26rem; border: 0; background: none; box-shadow: none }
.sign-in-again[open] { display: grid; gap: 1rem }
.sign-in-again > .row { order: -1 }
.sign-in-again::backdrop { background: var(--background) }
fieldset[name=code] { display: contents }
