<svg xmlns="http://www.w3.org/2000/svg" viewBox="0 0 24 24" stroke-linejoin="round" stroke-linecap="round">
  <path d="M2 9 12 1.5 22 9v13.5H2Z" fill="#7d7468" stroke="#fff" stroke-width="1.5"/>
  <path d="m8.5 10.5 7 7m0-7-7 7" stroke="#fff" stroke-width="2.4"/>
</svg>
