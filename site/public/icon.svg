<svg xmlns="http://www.w3.org/2000/svg" viewBox="0 0 32 32">
  <rect width="32" height="32" rx="7" fill="#4d8546"/>
  <path d="M11 20v6m8-6v6" stroke="#2b2a22" stroke-width="2.4" stroke-linecap="round"/>
  <path d="M9 15h10M12 12h3M11 18h7" stroke="#fffaf0" stroke-width="9" stroke-linecap="round"/>
  <ellipse cx="24.5" cy="13" rx="4" ry="3.4" fill="#2b2a22"/>
</svg>
