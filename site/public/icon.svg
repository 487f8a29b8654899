<svg xmlns="http://www.w3.org/2000/svg" viewBox="0 0 32 32"><path fill="#d6187a" d="M16 14Q7 14 2 8q-4 21 14 22Q34 29 30 8q-5 6-14 6Z"/><path fill="none" stroke="#ffd23f" stroke-width="2" d="M5 13q0 13 11 13t11-13"/><circle cx="16" cy="6" r="3.500" fill="#12b0b8"/><path fill="#d6187a" d="M12 10h8l-1 6h-6Z"/></svg>
