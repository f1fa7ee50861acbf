<svg xmlns="http://www.w3.org/2000/svg" viewBox="0 0 32 32">
  <circle cx="16" cy="16" r="16" fill="#f0b24a"/>
  <circle cx="16" cy="7" r="2.5" fill="#1c1a20"/>
  <path d="M7 7l9 5 10-1M16 11v18M16 19l10 4" fill="none" stroke="#1c1a20" stroke-width="2" stroke-linecap="round"/>
  <path d="M16 13l7 8H9z" fill="#1c1a20"/>
</svg>
