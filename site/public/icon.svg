<svg xmlns="http://www.w3.org/2000/svg" viewBox="0 0 32 32">
  <rect width="32" height="32" rx="7" fill="#0d4880"/>
  <path d="M13 28c1-5 1-8-1-10C6 17 4 13 3 8c5 3 10 1 13 5 3-4 8-2 13-5-1 5-3 9-9 10-2 2-2 5-1 10z" fill="#ffd57a"/>
</svg>
