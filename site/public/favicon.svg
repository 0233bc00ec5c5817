<svg xmlns="http://www.w3.org/2000/svg" viewBox="-4 0 48 48"><path d="M20 3C11 3 4 18 4 29a16 16 0 0 0 32 0C36 18 29 3 20 3Z" fill="#f6b352" stroke="#b4530a" stroke-width="2"/></svg>
