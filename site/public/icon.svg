<svg xmlns="http://www.w3.org/2000/svg" viewBox="0 0 32 32">
  <rect width="32" height="32" rx="9" fill="#c9460f"/>
  <path d="M16 5c1 5 8 8 8 14a8 8 0 0 1-16 0c0-2 1-4 2-5 0 2 1 3 3 3-2-5-1-9 3-12z" fill="#fff"/>
</svg>
