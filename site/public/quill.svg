<svg xmlns="http://www.w3.org/2000/svg" viewBox="0 0 32 32"><rect width="32" height="32" rx="7" fill="#9c2f1f"/><path d="M27 4C16 5 10 12 9 22c9-1 16-7 18-18z" fill="#fbf3dd"/><path d="M5 28 20 11" stroke="#33261a" stroke-width="2" stroke-linecap="round"/></svg>
