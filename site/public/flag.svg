<svg xmlns="http://www.w3.org/2000/svg" viewBox="0 0 40 40"><path fill-rule="evenodd" d="M0 0h40v33l-5 6-5-6-5 6-5-6-5 6-5-6-5 6-5-6ZM20 6l3 5-3 4-3-4ZM20 28l3-5-3-4-3 4ZM9 17l5-3 4 3-4 3ZM31 17l-5-3-4 3 4 3ZM7 5l2 3-2 3-2-3ZM33 5l2 3-2 3-2-3ZM7 23l2 3-2 3-2-3ZM33 23l2 3-2 3-2-3Z"/></svg>
