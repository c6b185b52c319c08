@import "stet/look";

/* The colours are those of an İznik tile: turquoise and coral, with the brass of a mirror's frame. */
@palette { color: #14707c; gray: warm }

:root {
  --wall: #0c414a;
  --brass: #e2bb6a;
  --cream: #fbf6ea;
  --coral: light-dark(#b5391f, #ff9c85);
  --paper: light-dark(#fdfaf3, #1b1a18);
  --chosen: light-dark(#e3f1ee, #16373b);
  --font-size: 15px;
  --radius: 10px;
  --font-heading: "Iowan Old Style", "Palatino Linotype", Georgia, "Liberation Serif", serif;
}

body { background: var(--paper) }

.caution { color: var(--coral); font-weight: 600 }
