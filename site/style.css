@import "stet/look";

@palette { color: #2a6bd7 }

main { position: fixed; inset: 0; overflow: hidden; background: rgb(14 52 112); }
canvas { position: absolute; inset: 0; width: 100%; height: 100%; touch-action: none; cursor: crosshair; }
