<svg xmlns="http://www.w3.org/2000/svg" viewBox="0 0 32 32">
  <ellipse cx="10" cy="8" rx="3" ry="7.5" fill="#f76893" transform="rotate(-18 10 8)"/>
  <ellipse cx="22" cy="8" rx="3" ry="7.5" fill="#f76893" transform="rotate(18 22 8)"/>
  <ellipse cx="16" cy="21" rx="13" ry="10.5" fill="#f9c978"/>
  <circle cx="11" cy="20" r="1.9" fill="#0b1626"/>
  <circle cx="21" cy="20" r="1.9" fill="#0b1626"/>
  <path d="M13.5 24.5q2.5 2.5 5 0" fill="none" stroke="#0b1626" stroke-width="1.5" stroke-linecap="round"/>
</svg>
