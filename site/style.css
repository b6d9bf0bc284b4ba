@import "stet/look";

@palette { color: #4a3fa6 }

/* The text is a little larger than usual, since it's often read half asleep. */
:root { --font-size: .9375rem; --font-heading: Charter, Georgia, "Liberation Serif", serif }

.sign-in { width: 100%; max-width: 24rem; margin-inline: auto }
.signed-out { visibility: hidden }
.sign-in-again { width: 26rem; border: 0; background: none; box-shadow: none }
.sign-in-again[open] { display: grid; gap: 1rem }
.sign-in-again > .row { order: -1 }
.sign-in-again::backdrop { background: var(--background) }
fieldset[name=code] { display: contents }

.lone-card { max-width: 34rem; margin: 2rem auto }
.entry-form { width: 100%; max-width: 46rem; margin-inline: auto }
.fields { display: grid; gap: 1rem; grid-template-columns: repeat(auto-fit, minmax(9rem, 1fr)) }

@media print { .shell > header, .screen-only { display: none } }
