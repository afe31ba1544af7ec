.landing::before {
  content: "";
  position: absolute;
  inset: 2%;
  border: max(1.5px, var(--square) * .05) dashed var(--seat);
  border-radius: 50%;
  box-shadow: 0 0 0 1px rgb(255 255 255 / .7);
}

.in-reach::before {
  inset: -12%;
  border: calc(var(--square) * .1) solid var(--seat);
  box-shadow: 0 0 0 2px #ffe14d, 0 0 10px 3px #ffe14d;
}

.planned { z-index: 1; scale: 1.3; filter: drop-shadow(0 3px 3px rgb(0 0 0 / .5)); pointer-events: none }
