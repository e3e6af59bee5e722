<svg xmlns="http://www.w3.org/2000/svg" viewBox="0 0 32 32">
  <rect width="32" height="32" rx="7" fill="#e8854a"/>
  <g transform="rotate(22 16 16)" fill="#33283f">
    <rect x="9.5" y="4" width="13" height="24" rx="2" fill="#fffaf0"/>
    <rect x="11" y="15.5" width="10" height="1"/>
    <circle cx="16" cy="10" r="1.8"/><circle cx="13.3" cy="20" r="1.6"/><circle cx="18.7" cy="24.3" r="1.6"/>
  </g>
</svg>
