<svg xmlns="http://www.w3.org/2000/svg" viewBox="0 0 24 24" stroke-linejoin="round" stroke-linecap="round">
  <path d="M1.5 11 14 3c4 .5 7.5 3.5 8.5 8Z" fill="#ffe884" stroke="#a87400"/>
  <path d="M1.5 11h21v9h-21Z" fill="#ffcc1f" stroke="#a87400"/>
  <g fill="#cf9200"><circle cx="6.5" cy="15.5" r="1.9"/><circle cx="13" cy="17" r="1.3"/><circle cx="18" cy="14.5" r="1.6"/></g>
</svg>
