@import "stet/look";

@palette { color: #b5342b; gray: warm }

:root {
  --font-heading: "Iowan Old Style", "Palatino Linotype", Palatino, Georgia, serif;
  --font-size: 15px;
  --radius: 10px;
}

@media (prefers-color-scheme: light) {
  :root { --background: #fffbf3 }
}

h1, h2 { overflow-wrap: anywhere }
.brand { font-family: var(--font-heading); font-size: 1.15rem }
.brand img { border-radius: 4px; rotate: -8deg }

/* Each seat's plates have their own shape too, for people who can't tell the colors apart. */
.seat-0 { --seat: #1d5fd6; --plate-shape: 50% }
.seat-1 { --seat: #ec7500; --plate-shape: 18% }
.seat-2 { --seat: #8b35d6; --plate-shape: 50% 8% }
.seat-3 { --seat: #009184; --plate-shape: 8% 50% }
.seat-4 { --seat: #e02b91; --plate-shape: 50% 50% 12% 12% }
.seat-5 { --seat: #4b5260; --plate-shape: 12% 12% 50% 50% }

.food-berries { --food: url(./pictures/berries.svg) }
.food-cheese { --food: url(./pictures/cheese.svg) }
.food-pie { --food: url(./pictures/pie.svg) }
.food-salad { --food: url(./pictures/salad.svg) }

/* Anything that lies on the map's squares. */
.piece {
  --width: 1;
  --height: 1;
  position: absolute;
  left: calc(var(--x) * var(--square));
  top: calc(var(--y) * var(--square));
  width: calc(var(--width) * var(--square));
  height: calc(var(--height) * var(--square));
}

/* A tip may lie over the map, and mustn't take a click from it. */
.click-through { pointer-events: none }

.dish::before {
  content: "";
  position: absolute;
  inset: 13%;
  border-radius: var(--plate-shape);
  background: var(--food) center / 60% no-repeat var(--plate, white);
  box-shadow: inset 0 0 0 calc(var(--square) * .085) var(--seat);
}

.dish.on-village::after {
  content: "";
  position: absolute;
  inset: -4% -4% 64% 64%;
  z-index: 1;
  background: url(./pictures/missed.svg) center / contain no-repeat;
}

.dish.feeding::before { --plate: #ffec99; inset: 2% }
.dish.feeding::after { inset: -18% -18% 54% 54%; background-image: url(./pictures/star.svg) }

/* A picnic has its map on the left, and everything else in a column beside it. */
.picnic-screen {
  display: grid;
  grid-template: "map header" auto "map panel" auto "map talk" 1fr / minmax(0, max(26rem, 100dvh - var(--look-bars) - 4.5rem)) 23rem;
  justify-content: center;
  align-items: start;
  gap: .75rem 1.75rem;
  padding: 1rem 1.25rem;
}

.picnic-screen > header { grid-area: header; flex-wrap: nowrap }
.picnic-screen .stack { --gap: .75rem }
.picnic-screen .card { padding: 1rem }
.map { container-type: inline-size; grid-area: map; position: sticky; top: calc(var(--look-bars) + 1rem) }
.map .county { width: 100cqw; padding: 0 1.8cqw 1.8cqw 0 }
.map .zoomable-buttons { inset: calc(100% + .4rem) 0 auto auto }
.panel { grid-area: panel }
.panel .my-turn { border-color: var(--primary); box-shadow: 0 0 0 1px var(--primary) }
.turn h2 { font-size: 1.35rem }
.turn > p { overflow-wrap: anywhere }
.panel button.primary { width: 100%; min-height: 2.6rem }

@media (max-width: 52rem) {
  .picnic-screen { grid-template: "header" "map" "panel" "talk" 1fr / minmax(0, 36rem); padding: .75rem }
  .map { position: static }

  /* The advice goes last, so that the map and the buttons fit on the screen together. */
  .turn > p:not(.first-place) { order: 1 }

  /* At 390 by 800, this keeps the button that sets a dish above the bottom bar, whatever the title. */
  .picnic-screen { row-gap: .5rem; padding-top: .5rem }
  .picnic-screen h1 { display: -webkit-box; overflow: hidden; font-size: 1.2rem; line-height: 1.2; -webkit-box-orient: vertical; -webkit-line-clamp: 2 }
  .picnic-screen .turn { --gap: .5rem; padding-block: .6rem }
  .turn hgroup p { margin: 0 }
  .turn h2 { font-size: 1.2rem }
  .turn .foods { grid-template-columns: repeat(4, 1fr); gap: .35rem }
  .turn .foods button { flex-direction: column; gap: .1rem; padding: .3rem 0; font-size: .9rem; line-height: 1.2; text-align: center }
  .turn .foods .picture { width: 1.6rem; height: 1.6rem }

  /* A tie names its players twice, and "Next game" has to stay above the bar too. */
  .turn:has(.first-place) hgroup p { font-size: .8rem }
  .turn:has(.first-place) h2 { font-size: 1.05rem }
  .first-place { font-size: .9rem; line-height: 1.3 }
}

.seats { display: grid; margin: 0; padding: 0 }
.seats li { display: flex; align-items: center; gap: .6rem; min-width: 0; min-height: 2.1rem; margin: 0 }
/* A long name wraps, since its end may be the number that tells it from a namesake's. */
.seats .name { flex: 1; overflow-wrap: anywhere }
.score { min-width: 2ch; font-size: 1.25rem; font-variant-numeric: tabular-nums; text-align: end }

.timeline { padding-top: .6rem; border-top: 1px solid var(--border); overflow-wrap: anywhere }
.timeline label { display: flex; align-items: center; gap: .75rem; font-size: .85rem; white-space: nowrap }
.timeline [role=tablist] { flex-wrap: wrap; gap: 0 .6rem; margin: -.4rem 0 .5rem }
.timeline [role=tab] { font-size: .8rem }
.timeline input { flex: 1 }

.plate {
  flex: none;
  width: 1.3em;
  height: 1.3em;
  border: .27em solid var(--seat);
  border-radius: var(--plate-shape);
  background: white;
}

/* Large buttons, two to a row, each with a picture, a name and a note. */
.choices { display: grid; grid-template-columns: 1fr 1fr; gap: .5rem }
.choices button { justify-content: start; height: auto; padding: .45rem .6rem; text-align: start; white-space: normal }
.choices [aria-pressed=true] { border-color: var(--primary); box-shadow: 0 0 0 1px var(--primary) }
.choices b { display: block; text-transform: capitalize }
.choices small { display: block; color: var(--muted-foreground); font-weight: normal; overflow-wrap: anywhere }
.choices .picture { flex: none; width: 1.9rem; height: 1.9rem; background: var(--food) center / contain no-repeat }

.gingham-top { padding-top: 4.25rem; background: url(/icon.svg) top left / 3rem repeat-x var(--card) }

.sign-in { width: 100%; max-width: 24rem; margin-inline: auto }
.signed-out { visibility: hidden }
.sign-in-again { width: 26rem; border: 0; background: none; box-shadow: none }
.sign-in-again[open] { display: grid; gap: 1rem }
.sign-in-again > .row { order: -1 }
.sign-in-again::backdrop { background: var(--background) }
fieldset[name=code] { display: contents }
