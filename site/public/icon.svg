<svg xmlns="http://www.w3.org/2000/svg" viewBox="0 0 32 32"><rect width="32" height="32" rx="7" fill="#32122f"/><path d="M4 9h24v4a3 3 0 0 0 0 6v4H4v-4a3 3 0 0 0 0-6z" fill="#f5c65b"/><path d="M19 9v14" stroke="#32122f" stroke-width="2" stroke-dasharray="2"/></svg>
