.drawing, .thumbnail { stroke: #2b2233; stroke-linejoin: round; stroke-linecap: round }
.thumbnail { width: 100%; height: auto }
.patch { stroke: none }
.line { fill: none }
