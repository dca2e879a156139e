<svg xmlns="http://www.w3.org/2000/svg" viewBox="0 0 32 32"><rect width="32" height="32" rx="7" fill="#8f2d3a"/><path d="M7 10h18v13H7zM7 10l9 8 9-8" fill="none" stroke="#fdfbf6" stroke-width="2" stroke-linejoin="round"/></svg>
