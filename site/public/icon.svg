<svg xmlns="http://www.w3.org/2000/svg" viewBox="0 0 16 16">
  <rect width="16" height="16" rx="3" fill="#693d21"/>
  <path d="M4 2h8v1H4zm0 2h8v3H4zm0 4h8v6H4z" fill="#dfe4e9"/>
</svg>
