.county {
  container-type: inline-size;
  display: grid;
  grid-template: ". across" auto "down meadow" 1fr / 3.2% 1fr;
  user-select: none;
}

.ruler { display: grid; place-items: center; color: var(--muted-foreground); font-size: 1.8cqw; line-height: 1 }
.across { grid-area: across; grid-template-columns: repeat(var(--side), minmax(0, 1fr)); height: 3.2cqw }
.down { grid-area: down; grid-template-rows: repeat(var(--side), minmax(0, 1fr)) }

.meadow {
  --square: calc(100cqw / var(--side));
  --grass: #a9cf82;
  --mown: #b3d68e;
  container-type: inline-size;
  grid-area: meadow;
  position: relative;
  aspect-ratio: 1;
  border-radius: 6px;
  background: repeating-conic-gradient(var(--grass) 0 25%, var(--mown) 0 50%) 0 0 / calc(200% / var(--side)) calc(200% / var(--side));
  box-shadow: inset 0 0 0 2px rgb(30 70 10 / .35);
  perspective: 1600px;
}

@media (prefers-color-scheme: dark) {
  .meadow { --grass: #7aa562; --mown: #83ad6b }
}

.village {
  background: var(--food) 50% 72% / 56% no-repeat, url(../pictures/cottage.svg) center / 90% no-repeat;
}

/* The checks are lined up with the county, and so match across each fold. */
.cloth {
  --check: rgb(214 62 52 / .27);
  background:
    linear-gradient(90deg, var(--check) 50%, transparent 0),
    linear-gradient(var(--check) 50%, transparent 0) #fff8f0;
  background-size: calc(2 * var(--square)) calc(2 * var(--square));
  background-position: calc(var(--x) * var(--square) * -1) calc(var(--y) * var(--square) * -1);
  box-shadow: 0 0 0 1.5px #b5342b, 0 3px 8px rgb(30 50 10 / .35);
}

.legend { display: flex; gap: .9rem; height: 2.5rem; margin: 0; padding: .25rem 0 0 3.2%; color: var(--muted-foreground); font-size: .8rem }
.legend li { display: flex; align-items: center; gap: .25rem; margin: 0 }
.legend i { width: 1rem; height: 1rem; background-size: contain }
.hungry { background-image: url(../pictures/cottage.svg) }
.fed { background-image: url(../pictures/star.svg) }
.missed { background-image: url(../pictures/missed.svg) }

.north { transform-origin: bottom; --folded: rotateX(-180deg) }
.east { transform-origin: left; --folded: rotateY(-180deg) }
.south { transform-origin: top; --folded: rotateX(180deg) }
.west { transform-origin: right; --folded: rotateY(180deg) }

@media (prefers-reduced-motion: no-preference) {
  .opening { animation: swing-open var(--swing-time, 1s) ease-in-out }
}

@keyframes swing-open {
  from { transform: var(--folded); z-index: 2 }
  to { z-index: 2 }
}
