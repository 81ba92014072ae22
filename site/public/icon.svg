<svg xmlns="http://www.w3.org/2000/svg" viewBox="0 0 32 32">
  <rect width="32" height="32" rx="6" fill="#a23c24"/>
  <path d="M12 4 9 28M23 4l-3 24M11.5 10h10.5M10.5 16h11M10 22h10.5" stroke="#faf1de" stroke-width="2.5" stroke-linecap="round"/>
</svg>
