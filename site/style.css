@import "stet/look";

@palette { color: #ffc757; gray: cool }

.stage { height: 100dvh }
.stage canvas { display: block; width: 100%; height: 100% }
