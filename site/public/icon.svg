<svg xmlns="http://www.w3.org/2000/svg" viewBox="0 0 32 32">
  <path d="M2 14l6 9 8 8 8-9 6-8z" fill="#8a7585"/>
  <path d="M16 31l8-9 6-8H16z" fill="#574b70"/>
  <ellipse cx="16" cy="14" rx="14" ry="6" fill="#8cc860"/>
  <path d="M11 8h10v7H11z" fill="#fff4dc"/>
  <path d="M9 9l7-8 7 8z" fill="#d4573d"/>
</svg>
