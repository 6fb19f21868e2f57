<svg xmlns="http://www.w3.org/2000/svg" viewBox="0 0 32 32" stroke-width="6" stroke-linecap="round">
  <path d="M4 28 16 16" stroke="#ff9254"/>
  <path d="M28 4 16 16" stroke="#4fc3ff"/>
  <path d="M16 5 27 16 16 27 5 16Z" fill="#ffe55c" stroke="#131b27" stroke-width="2"/>
</svg>
