<svg xmlns="http://www.w3.org/2000/svg" viewBox="0 0 32 32"><rect width="32" height="32" rx="7" fill="#1b2126"/><path d="M5 24l7-11 5 6 7-9" fill="none" stroke="#f2762e" stroke-width="3.5" stroke-linecap="round" stroke-linejoin="round"/><circle cx="24" cy="10" r="4" fill="#fff"/></svg>
