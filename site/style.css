@import "stet/look";

/* The colors are a night sky's and a candle's. */
@palette { color: #3f3d9e }

:root {
  --font-heading: "Iowan Old Style", "Palatino Linotype", Charter, Georgia, serif;
  --night: #191936;
  --candle: #f6b73c;
  --lamplight: #ffe7ad;
  --certain: light-dark(#26255c, #9b98f5);
  --doubtful: light-dark(#c9c8ee, #3b3a6b);
}

.shell > header, .shell > header nav { background: var(--night) }
@media print { .shell > header { display: none } }
.shell > header nav a:is(:hover, [aria-current]) { background: #ffffff1a }
.shell > header a { text-decoration: none }
.brand { font-family: var(--font-heading) }
.brand svg { color: var(--candle) }

.stats, .card:has(+ .beside) { margin-bottom: 1rem }

.power-off { background: var(--night); color: #fff }
.power-on { background: var(--lamplight); color: var(--night) }
.confirmed { color: var(--success); font-weight: 600 }

/* A narrow column and then a wide one, which goes below it on a phone. */
.beside { display: grid; gap: 2rem; align-items: start }
@media (min-width: 52rem) { .beside { grid-template-columns: 22rem minmax(0, 1fr) } }

.lone-form { width: 100%; max-width: 36rem; margin-inline: auto; --column-width: 12rem }

.sign-in { width: 100%; max-width: 24rem; margin-inline: auto }
.signed-out { visibility: hidden }
.sign-in-again { width: 26rem; border: 0; background: none; box-shadow: none }
.sign-in-again[open] { display: grid; gap: 1rem }
.sign-in-again > .row { order: -1 }
.sign-in-again::backdrop { background: var(--background) }
fieldset[name=code] { display: contents }
