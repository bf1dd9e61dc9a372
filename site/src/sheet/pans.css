.batch + .batch { margin-top: 0.7em }
.sum {
  display: flex; flex-wrap: wrap; justify-content: space-between; align-items: baseline;
  gap: 0 0.5em; font-size: 0.9em;
}
.pans { display: grid; grid-template-columns: repeat(4, 1fr); gap: 0.35em; margin-top: 0.2em }
.pan { display: block; width: 100%; stroke: var(--ink); stroke-width: 0.8 }
.rim { fill: #e2e0da; stroke-width: 2 }
.served { fill: var(--food) }
.spare { fill: white }
.closed { margin: 0.5em 0 0 }

[data-dish="ziti"] { --food: #ec9264 }
[data-dish="green_beans"] { --food: #96c274 }
[data-dish="enchiladas"] { --food: #df7a5c }
[data-dish="corn"] { --food: #f7d358 }
[data-dish="pizza"] { --food: #f2ac54 }
[data-dish="broccoli"] { --food: #6fb07a }
