.panels { display: grid; grid-template-columns: minmax(0, 1fr); gap: 1.5rem; align-items: start }

@media (width >= 58rem) {
  .panels { grid-template: auto 1fr / minmax(0, 1fr) 23rem }
  .panels > aside { grid-area: 1 / 2 / 3 }
}
