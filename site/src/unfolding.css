.flap { min-width: 0; min-height: 0; padding: 0; border: 2px dashed #9c2a22; border-radius: 0; cursor: pointer }
.flap:hover { background: rgb(255 248 240 / .3) }
.flap[aria-pressed=true] { border-style: solid; background: rgb(255 235 228 / .6) }

/* The arrow sits on the far edge of its flap. */
.tab {
  position: absolute;
  top: 50%;
  left: 50%;
  z-index: 2;
  display: grid;
  width: max(.9rem, var(--square) * .5);
  height: max(.9rem, var(--square) * .5);
  translate: -50% -50%;
  place-items: center;
  border-radius: 50%;
  background: #9c2a22;
  color: white;
}

.tab :global(svg) { width: 75%; height: 75% }
.north .tab { top: 0 }
.east .tab { left: 100% }
.south .tab { top: 100% }
.west .tab { left: 0 }

.expected { pointer-events: none }
.expected:not(.would-score) { opacity: .75 }

/* A gold plate and a star are only for a village that has been fed. */
.dish.would-score::after { inset: -18% -18% 54% 54%; background-image: url(../pictures/plus_one.svg) }
