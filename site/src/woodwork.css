svg { display: block; width: 100% }
text { fill: #a8957d; font-size: 15px; text-anchor: middle }

.head { fill: #2b170e; stroke: #6b5238; stroke-width: 2 }
.grain { fill: none; stroke: #1d0c03; opacity: 0.09 }
.binding { stroke: #cdb68c; stroke-width: 3 }
.rosette { fill: none; stroke: #30190c }
.mosaic { fill: none; stroke: #e9d3a3; stroke-width: 5; stroke-dasharray: 3 5.48 }
.hole { fill: #0c0704; stroke: #6d3f17; stroke-width: 3 }
.bridge { fill: #28160e; stroke: #140a05; stroke-width: 2 }
.bone { fill: #efe3c8 }
.inlay { fill: #d9d2c2; opacity: 0.45 }
