<svg xmlns="http://www.w3.org/2000/svg" viewBox="0 0 32 32" stroke="#2b2233" stroke-width="1.5" stroke-linejoin="round">
  <path fill="#f9d04b" d="M11 13C4 9 8 1 16 1s12 8 5 12z"/>
  <path fill="#9a6fcf" d="M11 13h10q6 3 2 9H9q-4-6 2-9z"/>
  <path fill="#35b0a4" d="M9 22h14v6l4 3h-9v-5h-4v5H5l4-3z"/>
  <path stroke-width="2.5" stroke-linecap="round" d="M13 7h0M19 7h0"/>
</svg>
