<svg xmlns="http://www.w3.org/2000/svg" viewBox="0 0 24 24" stroke-linejoin="round" stroke-linecap="round">
  <path d="M3 8 12 2l9 6v14.5H3Z" fill="#fffaf0" stroke="#8a7355" stroke-width=".8"/>
  <path d="M1.5 8 12 1.5 22.5 8" fill="none" stroke="#75523a" stroke-width="2.4"/>
</svg>
