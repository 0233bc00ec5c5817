.egg { width: var(--egg-width, 1.5rem); height: auto; flex: none; stroke-linejoin: round }
.egg-row { display: flex; flex-wrap: wrap; gap: 2px }
.eggshell { stroke-width: 1.4 }

.developing .eggshell { fill: #fbb85a; stroke: #d9812a }
.glow { fill: #fed98e }
.embryo { fill: #c2501a }

.infertile .eggshell { fill: light-dark(#fffdf6, #e8e1d0); stroke: #b9ac92 }
.yolk { fill: #f7e9b9 }

.lost .eggshell { fill: light-dark(#c9c4bd, #625d57); stroke: #8a837b }
.blood-ring { fill: none; stroke: light-dark(#75655f, #b0a59e); stroke-width: 1.6; stroke-dasharray: 4 2.5 }

.hatched .eggshell { fill: #fff6e5; stroke: #c9a56b }
.down { fill: #fdd835; stroke: #d9a40f; stroke-width: 1.2 }
.eye { fill: #3b2a12 }
.beak { fill: #ea6a12 }
