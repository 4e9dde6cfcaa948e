<svg xmlns="http://www.w3.org/2000/svg" viewBox="0 0 32 32">
  <rect x="5" y="4" width="22" height="26" rx="3" fill="#1d7a5f"/>
  <path d="M3 7q13-10 26 0z" fill="#f2b84b"/>
  <rect x="8" y="9" width="16" height="10" rx="1" fill="#fff6e3"/>
  <rect x="8" y="22" width="16" height="5" fill="#62cfff"/>
</svg>
