<svg xmlns="http://www.w3.org/2000/svg" viewBox="-22 -22 44 44">
  <rect x="-20" y="-14" width="40" height="28" rx="4" fill="#f5c95f"/>
  <path d="M-19-12L0 3L19-12" fill="none" stroke="#8a6116" stroke-width="2.5"/>
  <circle cy="3" r="6" fill="#c2303c"/>
</svg>
