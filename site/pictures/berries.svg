<svg xmlns="http://www.w3.org/2000/svg" viewBox="0 0 24 24" stroke-linejoin="round" stroke-linecap="round">
  <path d="M12 23C7 21 3 15 3 10.5 3 7 6 5.5 12 5.5S21 7 21 10.5C21 15 17 21 12 23Z" fill="#e0263c" stroke="#8f1222"/>
  <path d="M12 1l1.5 3L19 3.5 16 7l-2.5-.5L12 9l-1.5-2.5L8 7 5 3.5l5.5.5Z" fill="#3f9b3a" stroke="#25641f" stroke-width=".8"/>
  <path d="M7.5 11v1M12 12v1M16.5 11v1M9.5 15.5v1M14.5 15.5v1M12 19v.5" stroke="#ffe9a8" stroke-width="1.3"/>
</svg>
