.failure { display: grid; gap: 0.3rem }
.failure p { margin: 0 }
