<svg xmlns="http://www.w3.org/2000/svg" viewBox="0 0 32 32">
  <rect width="32" height="32" rx="7" fill="#0e4a53"/>
  <g fill="none" stroke="#e9c46a" stroke-width="2.4" stroke-linecap="round">
    <circle cx="10" cy="10.5" r="3"/><circle cx="10" cy="21.5" r="3"/>
    <path d="M12.4 12.4 25 23M12.4 19.6 25 9"/>
  </g>
</svg>
