.floor {
  --muted: var(--shop-floor);
  box-sizing: content-box;
  aspect-ratio: 1200 / 640;
  overflow: hidden;
  border: 1px solid #27313d;
  border-radius: 14px;
  background: var(--shop-floor);
  touch-action: pan-x pan-y;
}

/* The buttons' glide would leave the diagram trailing behind the fingers, or the focus. */
.floor.steered :global(.zoomable-picture) { transition: none }

/* A taller frame keeps the zoom buttons off the lamps, and shows more when it's zoomed in. */
@media (max-width: 680px) {
  .floor { aspect-ratio: 5 / 4 }
}
