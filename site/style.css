@import "stet/look";

@palette { color: #b5342b; gray: warm }

:root {
  --font-heading: "Iowan Old Style", "Palatino Linotype", Palatino, Georgia, serif;
  --font-size: 15px;
  --radius: 10px;
}

@media (prefers-color-scheme: light) {
  :root { --background: #fffbf3 }
}

h1, h2 { overflow-wrap: anywhere }
.brand { font-family: var(--font-heading); font-size: 1.15rem }
.brand img { border-radius: 4px; rotate: -8deg }

/* Each seat's plates have their own shape too, for people who can't tell the colors apart. */
.seat-0 { --seat: #1d5fd6; --plate-shape: 50% }
.seat-1 { --seat: #ec7500; --plate-shape: 18% }
.seat-2 { --seat: #8b35d6; --plate-shape: 50% 8% }
.seat-3 { --seat: #009184; --plate-shape: 8% 50% }
.seat-4 { --seat: #e02b91; --plate-shape: 50% 50% 12% 12% }
.seat-5 { --seat: #4b5260; --plate-shape: 12% 12% 50% 50% }

.food-berries { --food: url(./pictures/berries.svg) }
.food-cheese { --food: url(./pictures/cheese.svg) }
.food-pie { --food: url(./pictures/pie.svg) }
.food-salad { --food: url(./pictures/salad.svg) }

/* Anything that lies on the map's squares. */
.piece {
  --width: 1;
  --height: 1;
  position: absolute;
  left: calc(var(--x) * var(--square));
  top: calc(var(--y) * var(--square));
  width: calc(var(--width) * var(--square));
  height: calc(var(--height) * var(--square));
}

.dish::before {
  content: "";
  position: absolute;
  inset: 6%;
  border-radius: var(--plate-shape);
  background: var(--food) center / 60% no-repeat var(--plate, white);
  box-shadow: inset 0 0 0 calc(var(--square) * .11) var(--seat);
}

.sign-in { width: 100%; max-width: 24rem; margin-inline: auto }
.signed-out { visibility: hidden }
.sign-in-again { width: 26rem; border: 0; background: none; box-shadow: none }
.sign-in-again[open] { display: grid; gap: 1rem }
.sign-in-again > .row { order: -1 }
.sign-in-again::backdrop { background: var(--background) }
fieldset[name=code] { display: contents }
