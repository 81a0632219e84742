.cover { fill: #fff0d0 }
.title { font-weight: bold; fill: #b93d28 }
.frame { fill: none; stroke: #2b2233; stroke-width: 60; stroke-linejoin: round }
.rule { fill: none; stroke: #2b223366; stroke-width: 14 }
.join { fill: #2b2233 }
