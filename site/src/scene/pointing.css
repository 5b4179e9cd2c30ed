/* The stroke makes a small dot easy to point at. On a layer of its own, it's quicker to move. */
.pointed { fill: transparent; stroke: transparent; will-change: transform }
.pointed:hover { fill: #fff; stroke: #ffffff55 }
