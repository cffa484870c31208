<svg xmlns="http://www.w3.org/2000/svg" viewBox="-58 -82 116 116">
  <ellipse rx="52" ry="14" fill="#fbf4e4" stroke="#7d4a24" stroke-width="4"/>
  <path d="M-54 0C-54-40-28-64 0-64S54-40 54 0Q0-16-54 0Z" fill="#7d4a24"/>
  <path d="M-12-48h.1M12-48h.1M0-32h.1" stroke="#33190a" stroke-width="12" stroke-linecap="round"/>
</svg>
