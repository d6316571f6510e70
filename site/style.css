@import "stet/look";

/* Bardic green on warm paper, with oak and gold for the chair. */
@palette { color: #1f5c45; gray: warm }

:root {
  --font-heading: "Iowan Old Style", "Palatino Linotype", Palatino, "Book Antiqua", Georgia,
    "Liberation Serif", serif;
  --font-size: 15px;
  --radius: 0.5rem;
  --gold: light-dark(#8a6410, #e3c16f);
  --gold-wash: light-dark(#faf1d8, #322a14);
  --paper: light-dark(#fffcf4, #211f1a);
}

h1, h2, h3 { font-family: var(--font-heading); font-weight: 500 }
h2 { font-size: 1.35rem }
main.flow > :is(div, header):not(:first-child) { margin-top: 1.5rem }

.slim { max-width: 28rem }
.medium { max-width: 42rem }
.pair { display: grid; grid-template-columns: repeat(auto-fit, minmax(13rem, 1fr)); gap: 1rem }
.prose { max-width: 65ch; white-space: pre-wrap; overflow-wrap: anywhere }

.long-field { min-height: 9rem }
.verse-field { min-height: 16rem; font-family: var(--font-heading); font-size: 1.1rem; line-height: 1.5 }

/* Two columns, of which the first is the wider unless they're even. On a phone they stack. */
.spread { display: grid; grid-template-columns: minmax(0, 1fr); gap: 1.5rem; align-items: start }

@media (min-width: 52rem) {
  .spread { grid-template-columns: minmax(0, 3fr) minmax(0, 2fr) }
  .spread.even { grid-template-columns: repeat(2, minmax(0, 1fr)) }
}

.eyebrow {
  color: var(--gold);
  font-size: 0.78rem;
  font-weight: 600;
  letter-spacing: 0.09em;
  text-transform: uppercase;
  overflow-wrap: anywhere;
}

.badge.gold { border-color: transparent; background: var(--gold-wash); color: var(--gold) }

.theme { font-family: var(--font-heading); font-style: italic; font-weight: 500; overflow-wrap: anywhere }
h1.badge.gold { border-color: transparent; background: var(--gold-wash); color: var(--gold) }

.theme { font-size: 2.4rem; line-height: 1.15 }

.figure { font-family: var(--font-heading); font-size: 2rem; line-height: 1.15 }
.steps { display: grid; gap: 0.6rem; padding-inline-start: 1.25rem }
.steps ::marker { color: var(--gold); font-weight: 600 }

.facts { display: flex; flex-wrap: wrap; gap: 0.75rem 2.5rem }
.facts dt { color: var(--muted-foreground); font-size: 0.85rem; font-weight: 400 }
.facts dd { margin: 0; font-weight: 500 }

/* The stage on which the chair stands is dark in both color schemes. */
.banner {
  --gold: #ebc96f;
  display: grid;
  grid-template-columns: minmax(0, 1fr) clamp(5rem, 18vw, 10.5rem);
  align-items: center;
  gap: clamp(1rem, 4vw, 3rem);
  padding: clamp(1.25rem, 4vw, 2.5rem) clamp(1.25rem, 5vw, 3.5rem);
  border-radius: calc(var(--radius) * 2);
  background: radial-gradient(circle at 85% 35%, #2f7058, #143d2e 60%);
  color: #e4eee6;
}

.banner > div { display: grid; gap: 0.75rem; max-width: 40rem; overflow-wrap: anywhere }
.banner > div > * { margin: 0 }
.banner p:not(.eyebrow) { font-size: 1.05rem }
.banner :is(h1, h2) { color: #fffaf0; font-size: clamp(1.5rem, 4.5vw, 2.75rem); font-weight: 500; line-height: 1.12 }

.sign-in { width: 100%; max-width: 26rem; margin-inline: auto }
.signed-out { visibility: hidden }
.sign-in-again { width: 26rem; border: 0; background: none; box-shadow: none }
.sign-in-again[open] { display: grid; gap: 1rem }
.sign-in-again > .row { order: -1 }
.sign-in-again::backdrop { background: var(--background) }
fieldset[name=code] { display: contents }
