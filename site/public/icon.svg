<svg xmlns="http://www.w3.org/2000/svg" viewBox="0 0 32 32">
  <rect width="32" height="32" rx="6" fill="#faf6ec"/>
  <path d="M6 30V15l6-13 6 13v15z" fill="#b99b62"/>
  <path d="M17 10v20M27 10v20M15 13h14M15 21h14M17 21l10-8M17 21l10 9" fill="none" stroke="#1f5c99" stroke-width="2"/>
</svg>
