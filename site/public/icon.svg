<svg xmlns="http://www.w3.org/2000/svg" viewBox="0 0 32 32"><rect width="32" height="32" rx="7" fill="#12263f"/><path d="M3 10h13c6 0 11 5 13 10 .300 1-.400 2-1.500 2H3z" fill="#fff"/><path d="M16 12.500c3 .300 5.500 2 7.300 4.500H16z" fill="#12263f"/><path d="M3 25h26" stroke="#2dd4bf" stroke-width="2"/></svg>
