<svg xmlns="http://www.w3.org/2000/svg" viewBox="-16 -18 32 32">
  <rect x="-16" y="-18" width="32" height="32" rx="7" fill="#0b6e8f"/>
  <path d="M0 0V-13M0 0L11.3 6.5M0 0L-11.3 6.5" stroke="#fff" stroke-width="3.5" stroke-linecap="round"/>
</svg>
