.clutch { position: relative; display: flex; flex-direction: column; gap: 0.6rem }
.clutch:hover, .clutch:focus-within { border-color: var(--ring) }
h3 a { color: inherit; text-decoration: none }
h3 a::after { content: ""; position: absolute; inset: 0 }
.outlook { margin-top: auto; padding-top: 0.4rem }
