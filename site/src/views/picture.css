.drawing { stroke: #2b2233; stroke-linejoin: round; stroke-linecap: round }
.patch { stroke: none }
.line { fill: none }
