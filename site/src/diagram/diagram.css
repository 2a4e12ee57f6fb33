.floor {
  --muted: var(--shop-floor);
  box-sizing: content-box;
  aspect-ratio: 1200 / 640;
  overflow: hidden;
  border: 1px solid #27313d;
  border-radius: 14px;
  background: var(--shop-floor);
}
svg { display: block; width: 100%; overflow: visible; user-select: none }

/* A taller frame keeps the zoom buttons off the lamps, and shows more when it's zoomed in. */
@media (max-width: 680px) {
  .floor { aspect-ratio: 5 / 4 }
}
