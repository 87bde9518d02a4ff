<svg xmlns="http://www.w3.org/2000/svg" viewBox="0 0 32 32">
  <rect width="32" height="32" rx="6" fill="#f4efe3"/>
  <path d="M0 8h32M0 24h32" stroke="#171614" stroke-width="2"/>
  <path d="M0 16h32" stroke="#1d5fa8" stroke-width="3"/>
  <circle cx="16" cy="16" r="5" fill="#f4efe3" stroke="#bb3e0a" stroke-width="3"/>
</svg>
