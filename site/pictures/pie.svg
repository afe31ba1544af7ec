<svg xmlns="http://www.w3.org/2000/svg" viewBox="0 0 24 24" stroke-linejoin="round" stroke-linecap="round">
  <path d="M3 13h18l-2.5 7.5h-13Z" fill="#7a3f17" stroke="#46220a"/>
  <path d="M3 12c1-5 5-7.5 9-7.5s8 2.5 9 7.5Z" fill="#b4682b" stroke="#46220a"/>
  <rect x="1" y="11" width="22" height="3.5" rx="1.75" fill="#dba060" stroke="#46220a"/>
  <path d="M8.5 7.5 8 9M12 7v2M15.5 7.5 16 9" stroke="#46220a" stroke-width="1.2"/>
</svg>
