<svg xmlns="http://www.w3.org/2000/svg" viewBox="0 0 32 32"><rect width="32" height="32" rx="7" fill="#0d1b33"/><path d="M16 4c1 6 8 9 8 16a8 8 0 0 1-16 0c0-7 7-10 8-16z" fill="#5b9bff"/><path d="M16 16c1 3 4 4 4 8a4 4 0 0 1-8 0c0-4 3-5 4-8z" fill="#c9f3ff"/></svg>
