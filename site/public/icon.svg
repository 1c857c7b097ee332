<svg xmlns="http://www.w3.org/2000/svg" viewBox="0 0 32 32">
  <rect width="32" height="32" rx="6" fill="#1f2f2b"/>
  <path d="M12 13l1-10h6l1 10z" fill="#c9483c"/>
  <path d="M13 13v2q-5 1-5 5v9h16v-9q0-4-5-5v-2z" fill="#fff"/>
</svg>
