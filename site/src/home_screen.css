.picnics {
  display: grid;
  grid-template-columns: repeat(auto-fill, minmax(min(100%, 24rem), 1fr));
  gap: 1rem;
  padding: 0;
}

.picnic { position: relative; display: grid; grid-template-columns: 36% 1fr; gap: 1rem; align-items: center; margin: 0; padding: .75rem }
.picnic:hover, .my-turn { border-color: var(--primary) }
.thumbnail { --swing-time: 0s; isolation: isolate }
.thumbnail :global(.ruler) { visibility: hidden }
.about { display: grid; gap: .25rem; overflow-wrap: anywhere }
.status { white-space: normal }

/* The link covers its whole card. */
h2 a { color: inherit; text-decoration: none }
h2 a::after { content: ""; position: absolute; inset: 0 }
