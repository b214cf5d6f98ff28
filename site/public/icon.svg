<svg xmlns="http://www.w3.org/2000/svg" viewBox="0 0 32 32"><path d="M16 1l9.5 14a11 11 0 1 1-19 0z" fill="#3f9cc4"/><circle cx="16" cy="20.5" r="5" fill="#ff9410"/></svg>
