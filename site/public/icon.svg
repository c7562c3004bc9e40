<svg xmlns="http://www.w3.org/2000/svg" viewBox="0 0 32 32">
  <circle cx="16" cy="16" r="14" fill="#f4ead2" stroke="#c8963e" stroke-width="3"/>
  <path d="M16 8v8l-4-9" fill="none" stroke="#10151f" stroke-width="2.5" stroke-linecap="round" stroke-linejoin="round"/>
</svg>
