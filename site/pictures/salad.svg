<svg xmlns="http://www.w3.org/2000/svg" viewBox="0 0 24 24" stroke-linejoin="round" stroke-linecap="round">
  <g stroke="#14591c"><circle cx="6.5" cy="10.5" r="4.5" fill="#2f9e3c"/><circle cx="17.5" cy="10.5" r="4.5" fill="#2f9e3c"/><ellipse cx="12" cy="9" rx="4.5" ry="6.5" fill="#74cf4a"/></g>
  <path d="M12 6v7M12 10l2-2M12 11l-2-2" stroke="#14591c" stroke-width=".8"/>
  <path d="M2 13h20c0 5-4 8.5-10 8.5S2 18 2 13Z" fill="#1f7a4d" stroke="#0e4429"/>
</svg>
