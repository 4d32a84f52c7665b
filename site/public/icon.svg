<svg xmlns="http://www.w3.org/2000/svg" viewBox="0 0 32 32">
  <path d="M4 18a12 17 0 0 1 24 0a12 13 0 0 1 -24 0z" fill="#faf6ec" stroke="#c99a66" stroke-width="1.5"/>
  <circle cx="16" cy="18" r="7" fill="#f2800d"/>
</svg>
