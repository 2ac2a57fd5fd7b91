<svg xmlns="http://www.w3.org/2000/svg" viewBox="0 0 32 32">
  <rect width="32" height="32" rx="7" fill="#211714"/>
  <circle cx="8" cy="9" r="5" fill="#7ba33f"/>
  <circle cx="24" cy="9" r="5" fill="#3f7a45"/>
  <path d="M8 14c0 15 16 15 16 0" fill="none" stroke="#f7c164" stroke-width="3" stroke-linecap="round"/>
</svg>
