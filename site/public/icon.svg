<svg xmlns="http://www.w3.org/2000/svg" viewBox="0 0 32 32">
  <rect width="32" height="32" rx="8" fill="#20242c"/>
  <g stroke-width="3.5" stroke-linecap="round">
    <path d="M7 8h5" stroke="#fff"/>
    <path d="M11.3 13.3h5" stroke="#22b8f5"/>
    <path d="M15.6 18.6h5" stroke="#f5479f"/>
    <path d="M20 24h5" stroke="#ffd02e"/>
  </g>
</svg>
