<svg xmlns="http://www.w3.org/2000/svg" viewBox="0 0 5 5">
  <path d="M0 0h5v5H0Z" fill="#fff6ee"/>
  <path d="M0 0h1v5H0ZM2 0h1v5H2ZM4 0h1v5H4Z" fill="#c8372d" opacity=".55"/>
  <path d="M0 0h5v1H0ZM0 2h5v1H0ZM0 4h5v1H0Z" fill="#c8372d" opacity=".55"/>
</svg>
