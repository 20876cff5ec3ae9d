<svg xmlns="http://www.w3.org/2000/svg" viewBox="-50 -58 100 100">
  <rect x="-50" y="-58" width="100" height="100" rx="22" fill="#3c869f"/>
  <path fill="#fffefa" d="M-41 -6Q-30 2 -16 0L14 3C19 -6 7 -16 7 -30C7 -45 27 -46 30 -33L28 -28C24 -29 21 -31 19 -33C12 -26 32 -10 32 7C32 19 23 24 10 24H-14C-30 24 -38 10 -41 -6Z"/>
  <path fill="#f07f2e" d="M29 -35L41 -25Q34 -24 27 -28Z"/>
</svg>
