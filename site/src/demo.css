.demo { --gap: .75rem; width: 100%; max-width: clamp(22rem, 100dvh - 15rem, 36rem); margin: 0 auto }
figcaption { padding-inline-start: 3.2%; color: var(--foreground); font-size: inherit }
.tally { --gap: .35rem; margin-inline-end: .5rem }
