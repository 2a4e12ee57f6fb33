text { fill: var(--highlight, var(--chalk)); font-size: 15px; text-anchor: middle }
.alarm { fill: #ff8a80; font-weight: 700 }

.wire { fill: none; stroke-width: 5; stroke-linejoin: round; stroke-linecap: round }
.red { stroke: #d9534a }
.green { stroke: #43b86b }
.brown { stroke: #b07a4a }
.yellow { stroke: #eed04a }
.white { stroke: #e3e9ef }

.switch { fill: var(--shop-floor); stroke: var(--highlight, #62748a); stroke-width: 2 }
.switch.on { fill: #1f5238 }
.contact { fill: white }
.blade { stroke: white; stroke-width: 4; stroke-linecap: round; transform-origin: -20px 0; transition: rotate 0.15s }
.blade.open { rotate: -18deg }

.half { transition: translate 0.15s }
.housing { fill: #2b3848; stroke: var(--highlight, #7a8da4); stroke-width: 2 }
.pin { stroke: #d8b769; stroke-width: 6; stroke-linecap: round }

.fuse { fill: #93302a; stroke: var(--highlight, #e8857d); stroke-width: 2 }
.fuse.blown { fill: #1c1010 }
.element { fill: none; stroke: white; stroke-width: 2.5 }

.bulb { --light: #ffb224; --level: 0 }
.bulb.tail { --light: #ff4136 }
.glow-dim { --level: 0.38 }
.glow-bright { --level: 1 }
.lens { fill: #11161c; stroke: color-mix(in srgb, var(--light) 45%, #11161c); stroke-width: 3 }
.halo, .shine { fill: var(--light); opacity: var(--level); transition: opacity 0.2s }
.halo { filter: blur(16px) }
.core { fill: #fff6dd; filter: blur(6px); opacity: 0; transition: opacity 0.2s }
.glow-bright .core { opacity: 0.95 }
.glow-dim text { fill: white }
.glow-bright text { fill: #4a1a00; font-weight: 700 }
