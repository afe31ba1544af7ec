.square { min-width: 0; min-height: 0; padding: 0; border-radius: 20%; cursor: pointer }
.square:hover { background: rgb(255 255 255 / .35); box-shadow: inset 0 0 0 2px #2b2118 }
.square:focus-visible { outline: 3px solid #2b2118; outline-offset: 0 }
