<svg xmlns="http://www.w3.org/2000/svg" viewBox="0 0 32 32"><circle cx="16" cy="16" r="15" fill="#dde4ee"/><rect x="8" y="7" width="16" height="18" rx="3" fill="#10141f"/><path d="M8 7h5v18H8zM19 7h5v18h-5z" fill="#f5a623"/></svg>
