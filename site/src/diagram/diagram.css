svg { display: block; width: 100%; overflow: visible; user-select: none }
