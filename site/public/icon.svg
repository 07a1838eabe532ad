<svg xmlns="http://www.w3.org/2000/svg" viewBox="0 0 8 8">
  <rect width="8" height="8" rx="1.5" fill="#132529"/>
  <path d="M1 2h2v1h1v2h-1v1h-1v-2h-1z" fill="#f2836b"/>
  <path d="M7 2h-2v1h-1v2h1v1h1v-2h1z" fill="#f0c05a"/>
</svg>
