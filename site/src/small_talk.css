.talk { grid-area: talk }
.lines { max-height: 10rem; overflow-y: auto; overflow-wrap: anywhere }
.lines p { margin-block: .2rem }
.plate { display: inline-block; margin-inline-end: .5em; font-size: .6em }
form { flex-wrap: nowrap }
