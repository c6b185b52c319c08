@import "stet/look";

/* The colours are those of an İznik tile: turquoise and coral, with the brass of a mirror's frame. */
@palette { color: #14707c; gray: warm }

:root {
  --wall: #0c414a;
  --brass: #e2bb6a;
  --cream: #fbf6ea;
  --paper: #fdfaf3;
  --inset: #f3edde;
  --chosen: #e3f1ee;
  --track: #cfe0dd;
  --hatching: #e9b5a6;
  --coral: #b5391f;
  --green: #17683f;
  --font-size: 15px;
  --radius: 10px;
  --font-heading: "Iowan Old Style", "Palatino Linotype", Georgia, "Liberation Serif", serif;
}

@media (prefers-color-scheme: dark) {
  :root {
    --paper: #1b1a18;
    --inset: #262420;
    --chosen: #16373b;
    --track: #35494b;
    --hatching: #7a4538;
    --coral: #ff9c85;
    --green: #7fd9a5;
  }
}

body { background: var(--paper) }

.caution { color: var(--coral); font-weight: 600 }

/* Toasts stay above the verdict and Next. */
.toasts { --toasts-inset: auto 1rem 5rem auto }

/* The line about an estimate is taller, and above that they'd cover a phone's sliders. */
.shows-estimate .toasts { --toasts-inset: 3.5rem 1rem auto auto }
