<svg xmlns="http://www.w3.org/2000/svg" viewBox="0 0 32 32"><rect width="32" height="32" rx="7" fill="#0b1322"/><g fill="none" stroke="#ffc94d" stroke-width="3" stroke-linecap="round"><circle cx="16" cy="16" r="10"/><path d="M16 10v6l4 3"/></g></svg>
