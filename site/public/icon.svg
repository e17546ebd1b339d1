<svg xmlns="http://www.w3.org/2000/svg" viewBox="0 0 32 32"><rect width="32" height="32" rx="7" fill="#2f2660"/><path d="M7 27V16a9 9 0 0 1 18 0v11Z" fill="#ece7f7"/><path d="M16 7a9 9 0 0 1 4 1c1 3 2 6 2 9h-4c0-4-1-7-2-10Z" fill="#f7954f"/></svg>
