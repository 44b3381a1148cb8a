<svg xmlns="http://www.w3.org/2000/svg" viewBox="0 0 32 32">
  <rect width="32" height="32" rx="7" fill="#1a1410"/>
  <rect x="12" y="4" width="8" height="14" rx="4" fill="#f2b544"/>
  <path d="M8 14a8 8 0 0 0 16 0M16 22v5M11 27h10" fill="none" stroke="#f2b544" stroke-width="2" stroke-linecap="round"/>
</svg>
