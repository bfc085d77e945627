<svg xmlns="http://www.w3.org/2000/svg" viewBox="0 0 32 32">
  <rect width="32" height="32" rx="7" fill="#14153a"/>
  <path d="M11 19l17 3-7 7-17-3z" fill="#fbe3ae"/>
  <path d="M16 11l13 5-13 5-13-5z" fill="#f5836b"/>
  <path d="M21 3l7 7-17 3-7-7z" fill="#38b2b8"/>
</svg>
