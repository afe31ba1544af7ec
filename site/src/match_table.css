/* Six games have to fit beside the map, and on a phone. */
.match-table :global(:is(th, td)) { padding: .35rem .2rem; font-size: .8rem }
.match-table :global(td.wrap) { width: 100%; min-width: 0 }
.match-table :global(td.total) { font-weight: bold }
.seat { display: flex; align-items: center; gap: .35rem; overflow-wrap: anywhere }
