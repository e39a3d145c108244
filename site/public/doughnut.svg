<svg xmlns="http://www.w3.org/2000/svg" viewBox="-32 -32 64 64" fill="none">
  <circle r="20" stroke="#e9a957" stroke-width="22"/>
  <circle r="19.5" stroke="#f58fb2" stroke-width="16"/>
  <path d="M-21-8l4-3M-6-21l5 1M12-18l3 4M21 0l-1 5M11 16l-4 3M-8 20l-4-2" stroke="#fff" stroke-width="3" stroke-linecap="round"/>
</svg>
