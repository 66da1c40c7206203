<svg xmlns="http://www.w3.org/2000/svg" viewBox="0 0 32 32"><path d="M8 5h16l7 8-15 16L1 13z" fill="#2f62e8"/><path d="M12 5h8l3 8-7 16-7-16z" fill="#7fa3ff"/><path d="M1 13h30" stroke="#fff"/></svg>
