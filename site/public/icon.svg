<svg xmlns="http://www.w3.org/2000/svg" viewBox="0 0 32 32"><rect x="4" y="1" width="24" height="30" rx="2" fill="#fbf6e7" stroke="#a8322a" stroke-width="2"/><path d="M16 24C7 19 9 10 16 5c7 5 9 14 0 19z" fill="#5f7d45"/><path d="M16 10v18" stroke="#34482a" stroke-width="1.5"/></svg>
