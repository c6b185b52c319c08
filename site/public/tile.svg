<svg xmlns="http://www.w3.org/2000/svg" viewBox="0 0 80 80" width="80" height="80">
  <g fill="none" stroke="#fff" stroke-opacity=".07" stroke-width="1.5">
    <path d="M40 0 51.7 11.7H68.3V28.3L80 40 68.3 51.7V68.3H51.7L40 80 28.3 68.3H11.7V51.7L0 40 11.7 28.3V11.7H28.3Z"/>
    <path d="M40 24 56 40 40 56 24 40ZM28.7 28.7H51.3V51.3H28.7Z"/>
  </g>
</svg>
