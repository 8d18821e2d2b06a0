<svg xmlns="http://www.w3.org/2000/svg" viewBox="0 0 32 32">
  <rect width="32" height="32" rx="7" fill="#86bb5c"/>
  <rect x="4" y="5" width="16" height="15" rx="1" fill="#f4a9a0" stroke="#e03e36" stroke-width="2"/>
  <circle cx="20" cy="20" r="8" fill="#9cc3f0" fill-opacity="0.75" stroke="#2478dc" stroke-width="2"/>
</svg>
