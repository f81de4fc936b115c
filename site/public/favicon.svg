<svg xmlns="http://www.w3.org/2000/svg" viewBox="0 0 32 32">
  <path fill="#8fb2d6" d="M2 3h8v26l-4-3-4 3z"/>
  <path fill="#4a77a6" d="M12 3h8v26l-4-3-4 3z"/>
  <path fill="#223f66" d="M22 3h8v26l-4-3-4 3z"/>
</svg>
