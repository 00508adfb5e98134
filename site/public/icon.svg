<svg xmlns="http://www.w3.org/2000/svg" viewBox="-16 -16 32 32">
  <circle r="14" fill="#96102b"/>
  <path d="M-13 5 5-13M-5 13 13-5M-13-5 5 13M-5-13 13 5" stroke="#f5d493" stroke-width="4"/>
  <circle r="14" fill="none" stroke="#dfa04c" stroke-width="4"/>
</svg>
