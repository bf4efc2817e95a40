<svg xmlns="http://www.w3.org/2000/svg" viewBox="0 0 32 32">
  <circle cx="16" cy="16" r="14" fill="#f9bf2c" stroke="#8a4d16" stroke-width="3"/>
  <path d="M10 4v24M16 2v28M22 4v24M4 10h24M2 16h28M4 22h24" stroke="#8a4d16" stroke-width="1.5"/>
</svg>
