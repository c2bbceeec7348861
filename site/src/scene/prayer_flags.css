.poles, .string { fill: none; stroke: #5d4730; stroke-width: 1.2 }
.poles { stroke-width: 2.2; stroke-linecap: round }
.cairns { fill: #7b7a80 }
.prayer-flag { stroke: #2c231d88; stroke-width: 0.7 }
