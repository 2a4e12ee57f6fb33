.pressable { outline: none; opacity: 1; cursor: default }
.pressable[aria-disabled="false"] { cursor: pointer }

/* Each control draws its edge in --highlight, when that's set. */
.pressable[aria-disabled="false"]:is(:hover, :focus-visible) { --highlight: var(--meter-yellow) }
