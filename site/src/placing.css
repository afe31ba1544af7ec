.landing::before {
  content: "";
  position: absolute;
  inset: 66% 4% 4% 66%;
  border-radius: 50%;
  background: var(--seat);
  box-shadow: 0 0 0 1.5px white;
}

.in-reach::before { inset: -12%; border: calc(var(--square) * .09) solid var(--seat); background: rgb(255 214 0 / .25) }
.planned { scale: 1.12; filter: drop-shadow(0 3px 3px rgb(0 0 0 / .5)) }
