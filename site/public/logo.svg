<svg xmlns="http://www.w3.org/2000/svg" viewBox="0 0 32 32">
  <circle cx="10.5" cy="16" r="10" fill="#8b6cf0"/>
  <circle cx="21.5" cy="16" r="10" fill="#f5a524"/>
  <path d="M16 7.65a10 10 0 0 1 0 16.7 10 10 0 0 1 0-16.7z" fill="#3b2482"/>
</svg>
