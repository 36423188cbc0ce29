<svg xmlns="http://www.w3.org/2000/svg" viewBox="0 0 32 32">
  <rect width="32" height="32" rx="7" fill="#d6c098"/>
  <path d="M0 11h22M0 21h22" stroke="#54463a" stroke-width="3.5"/>
  <rect x="10" y="10" width="20" height="12" rx="4" fill="#3f8f8c"/>
  <rect x="14" y="12" width="8" height="8" rx="2" fill="#f3ebd2"/>
</svg>
