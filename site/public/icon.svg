<svg xmlns="http://www.w3.org/2000/svg" viewBox="0 0 32 32">
  <rect width="32" height="32" rx="7" fill="#2f4bc7"/>
  <path d="M7 16 25 7M7 20.5 25 16.5M7 25h18" stroke="#fff" stroke-width="2.5" stroke-linecap="round"/>
</svg>
