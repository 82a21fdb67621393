@import "stet/look";

/* Green and warm paper, with the red of a proofreader's pen for the letters that change. */
@palette { color: #1d6148; gray: warm }

:root {
  --font-heading: "Iowan Old Style", "Palatino Linotype", Palatino, Georgia, "Liberation Serif", serif;
  --font-size: 1rem;
  --pen: light-dark(#b3202c, #ff9088);
  --paper: light-dark(#faf6ec, #211f1a);
}

h1 { font-size: 2.1rem }
h2 { font: 700 1.45rem/1.25 var(--font-heading) }
mark { background: none; color: var(--pen); padding: 0 }
.brand { font: 700 1.6rem var(--font-heading); color: var(--primary-text) }
.account { color: inherit; text-decoration: none; flex-wrap: nowrap }
@media (max-width: 72rem) { .roomy-only { display: none } }
/* On a tablet the nav is still in the header, which has no room for its icons. */
@media (48rem <= width < 62rem) { .shell > header nav svg { display: none } }
nav .badge { background: var(--pen); color: var(--background) }
.short-form { max-width: 30rem }
.welsh { font-family: var(--font-heading); font-size: 1.1em }
.note { max-width: 44rem; padding-inline-start: .9rem; border-inline-start: 3px solid var(--primary); white-space: pre-line; overflow-wrap: anywhere }
.avoided { overflow-wrap: anywhere }

/* A name's forms */
.forms { display: grid; container-type: inline-size }
.form { display: grid; gap: .5rem 2rem; padding-block: 1rem; border-top: 1px solid var(--border); overflow-wrap: anywhere }
@container (min-width: 40rem) { .form { grid-template-columns: 17rem 1fr; align-items: center } }
.form-head { display: grid }
.form-head strong { font-size: 1.6rem; font-weight: 400; line-height: 1.25 }
.phrases { display: grid; grid-template-columns: repeat(auto-fill, minmax(11.5rem, 1fr)); gap: .2rem 1rem; list-style: none; margin: 0; padding: 0 }
.phrases li { margin: 0 }

/* Forms to fill in */
input.large { width: 100%; max-width: none; min-width: 0; height: 3rem; font: 1.3rem var(--font-heading) }
.form-and-preview { display: grid; gap: 2rem; align-items: start }
.form-and-preview > * { min-width: 0 }
@media (min-width: 56rem) { .form-and-preview { grid-template-columns: 3fr 2fr } }
.pair { display: grid; grid-template-columns: 1fr 1fr; gap: .75rem; align-items: start }
.pair.with-button { grid-template-columns: 1fr 1fr auto }
.pair.with-button > button { align-self: end }
.pair input, .sheet-row input { width: 100%; min-width: 0 }
.exception-row { display: flex; gap: .5rem; align-items: center }
.exception-row > span { flex: 0 0 7rem }
.exception-row > :is(div, select) { flex: 1; min-width: 0 }
.exception-row > .lead { flex: 0 0 4.5rem }
@media (max-width: 36rem) {
  .exception-row { flex-wrap: wrap }
  .exception-row > span { flex-basis: 100% }
}
.exception-row input { width: 100%; min-width: 0 }
.offer, .card .avoided { margin: 0 }
.offer button { height: auto; min-height: 2rem; white-space: normal; overflow-wrap: anywhere }
.preview .phrases { grid-template-columns: repeat(auto-fill, minmax(10.5rem, 1fr)); font-size: .9rem }
.sheet-row { display: grid; grid-template-columns: 5.5rem auto 5.5rem 1fr auto; gap: .6rem; align-items: center }

/* Signing in */
.welcome {
  display: grid;
  grid-template-columns: repeat(auto-fit, minmax(min(20rem, 100%), 26rem));
  gap: 2rem 5rem;
  place-content: center;
  align-items: center;
  min-height: 100dvh;
  padding: 1.5rem;
  background: var(--paper);
}
.specimen { display: grid; font: 2rem/1.35 var(--font-heading) }
.sign-in { width: 100%; max-width: 24rem; margin-inline: auto }
.signed-out { visibility: hidden }
.sign-in-again { width: 26rem; border: 0; background: none; box-shadow: none }
.sign-in-again[open] { display: grid; gap: 1rem }
.sign-in-again > .row { order: -1 }
.sign-in-again::backdrop { background: var(--background) }
fieldset[name=code] { display: contents }
