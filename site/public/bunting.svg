<svg xmlns="http://www.w3.org/2000/svg" viewBox="0 0 240 40" width="240" height="40">
  <path d="M6 2l30 7-21 23z" fill="#f59ab2"/>
  <path d="M44 10l32 4-19 23z" fill="#fbdf68"/>
  <path d="M84 14l32 1-17 24z" fill="#94dfb8"/>
  <path d="M124 15l32-1-15 25z" fill="#9dbcf7"/>
  <path d="M164 14l32-4-13 27z" fill="#fcae6b"/>
  <path d="M204 9l30-7-9 30z" fill="#cfaaf2"/>
  <path d="M0 0q30 9 60 12t60 3 60-3 60-12" fill="none" stroke="#a98a74" stroke-width="1.5"/>
</svg>
