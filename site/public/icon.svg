<svg xmlns="http://www.w3.org/2000/svg" viewBox="0 0 32 32">
  <path d="M15 17h13A13 13 0 1 1 15 4z" fill="#f59ab2" stroke="#c2274d" stroke-width="2" stroke-linejoin="round"/>
  <path d="M19 13V1a12 12 0 0 1 12 12z" fill="#fbdf68" stroke="#e09a12" stroke-width="2" stroke-linejoin="round"/>
</svg>
