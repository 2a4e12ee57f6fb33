.floor { background: var(--shop-floor); border: 1px solid #27313d; border-radius: 14px; overflow: hidden }
svg { display: block; width: 100%; user-select: none }
