.halves { display: grid; grid-template-columns: repeat(auto-fit, minmax(min(100%, 22rem), 1fr)); gap: 2rem 3rem; align-items: start }

.welcome { padding-top: 3rem; background-color: transparent }
.welcome h1 { font-size: clamp(2rem, 4vw, 2.6rem); line-height: 1.1 }
.welcome :global(.sign-in) { margin-inline: 0 }
.welcome h2 { margin-bottom: 1rem; font-family: var(--font-heading); font-size: 1.6rem }
.lead { color: var(--muted-foreground); font-size: 1.15rem }

.rules {
  display: grid;
  grid-template-columns: repeat(auto-fit, minmax(min(100%, 19rem), 1fr));
  gap: 1.25rem 2rem;
  padding: 0;
  list-style: none;
  counter-reset: rule;
}

.rules li { position: relative; margin: 0; padding-inline-start: 2.75rem; color: var(--muted-foreground); counter-increment: rule }
.rules b { display: block; color: var(--foreground); font-family: var(--font-heading); font-size: 1.2rem }

.rules li::before {
  content: counter(rule);
  position: absolute;
  inset-inline-start: 0;
  display: grid;
  width: 2rem;
  height: 2rem;
  place-items: center;
  border-radius: 50%;
  background: var(--primary);
  color: var(--primary-foreground);
  font-weight: bold;
}
