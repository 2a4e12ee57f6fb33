@import "stet/look";

@palette { color: #f5b52e; gray: cool }

:root {
  --radius: 10px;
  --shop-floor: #0e141b;
  --equipment: #1a232e;
  --steel: #364250;
  --chalk: #a9b7c6;
  --meter-yellow: #f5b52e;
  --probe-red: #f0483e;
}

body, .workshop { background: #151b23 }
