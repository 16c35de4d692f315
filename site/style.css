@import "stet/look";

@palette { color: #58b7e8; gray: cool }

.game { display: grid; height: 100dvh; overflow: hidden }

.stage { position: relative; min-height: 0 }
.stage canvas { position: absolute; inset: 0; width: 100%; height: 100%; touch-action: none }
