<svg xmlns="http://www.w3.org/2000/svg" viewBox="0 0 32 32"><rect width="32" height="32" rx="7" fill="#23508f"/><path d="M3 19C7 13 10 9 13 9c7 0 5 10 9 10 2 0 4-3 7-6-4 6-7 10-10 10-7 0-5-10-9-10-2 0-4 3-7 6z" fill="#fffcf4"/></svg>
