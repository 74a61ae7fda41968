<svg xmlns="http://www.w3.org/2000/svg" viewBox="0 0 32 32">
  <rect width="32" height="32" rx="6" fill="#ffcb2e"/>
  <path d="M4 22l12-6 12 6-12 6zM4 9l12-6 12 6-12 6z" fill="#fff" stroke="#1e2226" stroke-width="2" stroke-linejoin="round"/>
  <ellipse cx="16" cy="22" rx="4.5" ry="2.5" fill="#2f7a37"/>
</svg>
