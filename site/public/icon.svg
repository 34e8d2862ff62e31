<svg xmlns="http://www.w3.org/2000/svg" viewBox="0 0 32 32">
  <rect width="32" height="32" rx="7" fill="#ffc531"/>
  <path d="M3 27h26v-3Q18 23 11 15v9H3z" fill="#23202a"/>
  <circle cx="11" cy="8.5" r="3.5" fill="none" stroke="#23202a" stroke-width="2.5"/>
</svg>
