<svg xmlns="http://www.w3.org/2000/svg" viewBox="0 0 4 4">
  <path d="M0 0h4v4H0Z" fill="#fff6ee"/>
  <path d="M0 0h1v4H0ZM2 0h1v4H2Z" fill="#c8372d" opacity=".55"/>
  <path d="M0 0h4v1H0ZM0 2h4v1H0Z" fill="#c8372d" opacity=".55"/>
</svg>
