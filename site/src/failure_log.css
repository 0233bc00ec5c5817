.failure { display: grid; gap: 0.3rem }
