<svg xmlns="http://www.w3.org/2000/svg" viewBox="0 0 32 32">
  <rect width="32" height="32" rx="7" fill="#f0c060"/>
  <path d="M10 22 8 6h16l-2 16h7v4H3v-4z" fill="#17121f"/>
  <path d="M9.4 17h13.2l-.5 4H9.9z" fill="#c9303f"/>
</svg>
