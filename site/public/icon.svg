<svg xmlns="http://www.w3.org/2000/svg" viewBox="0 0 32 32">
  <rect width="32" height="32" rx="7" fill="#0f3b48"/>
  <path d="M5 8l11 12L27 8M6 27l3-5h14l3 5" fill="none" stroke="#fbf3df" stroke-width="3" stroke-linecap="round"/>
  <ellipse cx="16" cy="21" rx="5" ry="6" fill="#fbf3df"/>
  <circle cx="10" cy="8" r="3" fill="#f0714b"/>
  <circle cx="22" cy="8" r="3" fill="#f7c23c"/>
</svg>
