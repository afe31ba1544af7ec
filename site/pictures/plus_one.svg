<svg xmlns="http://www.w3.org/2000/svg" viewBox="0 0 24 24" stroke-linejoin="round" stroke-linecap="round">
  <circle cx="12" cy="12" r="11" fill="#14532d" stroke="#fff" stroke-width="1.5"/>
  <path d="M4.5 12h6m-3-3v6M13.5 8.5l3-2v11" fill="none" stroke="#fff" stroke-width="2.4"/>
</svg>
