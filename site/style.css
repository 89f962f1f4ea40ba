@import "stet/look";

@palette { color: #1f4e79; gray: warm }

:root {
  --font-heading: Charter, "Bitstream Charter", "Sitka Text", Cambria, Georgia, serif;
  --radius: 6px;

  /* Orange and blue can be told apart with the common kinds of color blindness. */
  --rise: #b8480a;
  --fall: #1c66ad;
}
@media screen and (prefers-color-scheme: dark) {
  :root { --rise: #f8a262; --fall: #7db8f2 }
}

.brand { font-family: var(--font-heading); font-size: 1.15rem }
.me { display: flex; align-items: center; gap: .5rem; color: inherit; text-decoration: none; line-height: 1.2 }
.me small { display: block; color: var(--muted-foreground) }
.second-line { display: block; color: var(--muted-foreground); font-weight: 400 }

.rise { color: var(--rise) }
.fall { color: var(--fall) }

.alert { max-width: none }
main > :is(.stats, .alert, hgroup) { margin-bottom: 1.75rem }
hgroup { overflow-wrap: anywhere }
dialog.review { width: 36rem }

/* Two columns, of which the second goes under the first on a small screen. */
.with-aside, .halves, .workbench { display: grid; max-width: none; gap: 2rem; grid-template-columns: minmax(0, 1fr); align-items: start }
@media (min-width: 60rem) {
  .with-aside { grid-template-columns: minmax(0, 1fr) 20rem }
  .workbench { grid-template-columns: 21rem minmax(0, 1fr) }
  .halves { grid-template-columns: repeat(2, minmax(0, 1fr)) }
  .halves > .form-error { grid-column: 2; margin-top: -1rem }
}
.pair { display: grid; gap: 1rem; grid-template-columns: repeat(2, minmax(0, 1fr)) }

.insured { display: block; overflow-wrap: anywhere }

/* A correction may have changed only the spaces. */
.replaced { white-space: pre-wrap; overflow-wrap: anywhere }

/* Rate books */
.note { white-space: pre-line; overflow-wrap: anywhere }
.price-grid th, .price-grid th * { white-space: pre }
.price-grid th { padding-block: .4rem }
.price-grid :is(th, td):last-child { padding-inline-end: .5rem }
.shaded {
  display: block;
  padding: .3rem .5rem;
  margin-inline: -.5rem;
  border-radius: 4px;
  background: color-mix(in oklab, var(--fall) calc(var(--shade) * .35), var(--muted));
}

/* The notice lies over a draft's preview, so that nothing jumps while a figure is half typed. */
.preview { position: relative }
.preview.stale > :not(.alert) { opacity: .45; transition: opacity .2s .4s }
.preview > .alert { position: absolute; inset: 0 0 auto; z-index: 2 }

/* Signing in */
.porch { display: grid; min-height: 100dvh; align-content: start }
.porch > .sign-in { padding: 2rem 1rem; align-self: center }
.porch-welcome { display: grid; align-content: center; gap: .5rem; padding: clamp(1.5rem, 6vw, 6rem); background: #16385a; color: #dce8f4; font-size: 1.15rem }
.porch-welcome svg { width: 3rem; height: 3rem; color: #f0c36b }
.porch-name { margin: 0; font: 600 2.75rem/1.1 var(--font-heading); color: white }
@media (min-width: 50rem) {
  .porch { grid-template-columns: 1fr 1fr; align-content: stretch }
}
.sign-in { width: 100%; max-width: 24rem; margin-inline: auto }
.signed-out { visibility: hidden }
.sign-in-again { width: 26rem; border: 0; background: none; box-shadow: none }
.sign-in-again[open] { display: grid; gap: 1rem }
.sign-in-again > .row { order: -1 }
.sign-in-again::backdrop { background: var(--background) }
