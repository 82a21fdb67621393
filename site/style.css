@import "stet/look";

/* Green and warm paper, with the red of a proofreader's pen for the letters that change. */
@palette { color: #1d6148; gray: warm }

:root {
  --font-heading: "Iowan Old Style", "Palatino Linotype", Palatino, Georgia, "Liberation Serif", serif;
  --font-size: 1rem;
  --pen: light-dark(#b3202c, #ff9088);
  --paper: light-dark(#faf6ec, #211f1a);
}

h1 { font-size: 2.1rem }
h2 { font-size: 1.35rem }
mark { background: none; color: var(--pen); padding: 0 }
.brand { font: 700 1.6rem var(--font-heading); color: var(--primary-text) }
.account { color: inherit; text-decoration: none; flex-wrap: nowrap }
.short-form { max-width: 30rem }
.welsh { font-family: var(--font-heading); font-size: 1.1em }

/* Forms */
.form-and-preview { display: grid; gap: 2rem; align-items: start }
.form-and-preview > * { min-width: 0 }
@media (min-width: 56rem) { .form-and-preview { grid-template-columns: 3fr 2fr } }
.pair { display: grid; grid-template-columns: 1fr 1fr; gap: .75rem; align-items: start }
.pair.with-button { grid-template-columns: 1fr 1fr auto }
.pair.with-button > button { align-self: end }
.pair input, .sheet-row input { width: 100%; min-width: 0 }
.sheet-row { display: grid; grid-template-columns: 5.5rem auto 5.5rem 1fr auto; gap: .6rem; align-items: center }

/* Signing in */
.welcome {
  display: grid;
  grid-template-columns: repeat(auto-fit, minmax(min(20rem, 100%), 26rem));
  gap: 2rem 5rem;
  place-content: center;
  align-items: center;
  min-height: 100dvh;
  padding: 1.5rem;
  background: var(--paper);
}
.specimen { display: grid; font: 2rem/1.35 var(--font-heading) }
.sign-in { width: 100%; max-width: 24rem; margin-inline: auto }
.signed-out { visibility: hidden }
.sign-in-again { width: 26rem; border: 0; background: none; box-shadow: none }
.sign-in-again[open] { display: grid; gap: 1rem }
.sign-in-again > .row { order: -1 }
.sign-in-again::backdrop { background: var(--background) }
fieldset[name=code] { display: contents }
