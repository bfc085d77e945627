.curb { fill: #2b2349 }
.pavement { fill: #5b5080 }
.joint { stroke: #ffffff14 }
.spill { fill: #ffe2a044 }

.porch { fill: #e7dcc6; stroke: #8d7f68 }
.doorway { fill: #ffd98a; stroke: #8d7f68 }
.sign { fill: #0f7d57 }
text { font-size: 8px; font-weight: 700; letter-spacing: 0.5px; text-anchor: middle; fill: white; user-select: none }
