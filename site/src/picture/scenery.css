.grass { fill: #86bb5c }
.mown { fill: #8ec263 }
.gravel { fill: #ead9b4 }
path { stroke-linecap: round; fill: none }
.tufts { stroke: #6ea648; stroke-width: 1.6 }
.daisy path { stroke: #fffdf4; stroke-width: 2.6 }
.daisy circle { fill: #f6c232 }
.pebbles { stroke: #d9c496; stroke-width: 3 }
.curb { stroke: #c7ae7c; stroke-width: 6; stroke-dasharray: 42 3; stroke-linecap: butt }
