<svg xmlns="http://www.w3.org/2000/svg" viewBox="0 0 32 32">
  <rect width="32" height="32" rx="7" fill="#0d3843"/>
  <path d="M16 16a2 2 0 0 1 4 0a5 5 0 0 1-10 0a8 8 0 0 1 16 0a11 11 0 0 1-11 11" fill="none" stroke="#f7d372" stroke-width="2.6" stroke-linecap="round" transform="translate(-2 -1.5)"/>
</svg>
