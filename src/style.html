<style>
text { font-family: Helvetica, Arial, sans-serif; font-size: 13px; fill: #26303a }
.title { font-size: 26px; font-weight: bold }
.heading { font-size: 17px; font-weight: bold }
.cardinal, .calm { font-size: 12px; font-weight: bold }
.note { fill: #5d6873 }
.small { font-size: 10px; fill: #5d6873 }
.middle { text-anchor: middle }
.right { text-anchor: end }
.halo { stroke: #fdfcf8; stroke-width: 3px; stroke-linejoin: round; paint-order: stroke }
.paper { fill: #fdfcf8 }
.grid { fill: none; stroke: #d9dbd8 }
.mean { fill: #26303a }
.period { fill: #e6e8e4 }
.jam { fill: #d1492e }
.speed0 { fill: #e3dd6e }
.speed1 { fill: #8fcf7a }
.speed2 { fill: #35ad93 }
.speed3 { fill: #2580a5 }
.speed4 { fill: #39509b }
.speed5 { fill: #3d1a5e }
</style>
