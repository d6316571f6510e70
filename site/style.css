@import "stet/look";

/* Bardic green on warm paper, with oak and gold for the chair. */
@palette { color: #1f5c45; gray: warm }

:root {
  --font-heading: "Iowan Old Style", "Palatino Linotype", Palatino, "Book Antiqua", Georgia,
    "Liberation Serif", serif;
  --radius: 0.5rem;
  --gold: light-dark(#8a6410, #e3c16f);
  --gold-wash: light-dark(#faf1d8, #322a14);
  --paper: light-dark(#fffcf4, #211f1a);
}

.slim { max-width: 28rem }

.sign-in { width: 100%; max-width: 26rem; margin-inline: auto }
.signed-out { visibility: hidden }
.sign-in-again { width: 26rem; border: 0; background: none; box-shadow: none }
.sign-in-again[open] { display: grid; gap: 1rem }
.sign-in-again > .row { order: -1 }
.sign-in-again::backdrop { background: var(--background) }
fieldset[name=code] { display: contents }
