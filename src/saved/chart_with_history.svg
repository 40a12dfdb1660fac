<svg xmlns='http://www.w3.org/2000/svg' width='1200' height='1246' viewBox='0 0 1200 1246'>
<style>
text { font-family: Helvetica, Arial, sans-serif; font-size: 13px; fill: #26303a }
.title { font-size: 26px; font-weight: bold }
.heading { font-size: 17px; font-weight: bold }
.cardinal, .calm { font-size: 12px; font-weight: bold }
.note { fill: #5d6873 }
.small { font-size: 10px; fill: #5d6873 }
.middle { text-anchor: middle }
.right { text-anchor: end }
.halo { stroke: #fdfcf8; stroke-width: 3px; stroke-linejoin: round; paint-order: stroke }
.paper { fill: #fdfcf8 }
.grid { fill: none; stroke: #d9dbd8 }
.mean { fill: #26303a }
.period { fill: #e6e8e4 }
.jam { fill: #d1492e }
.speed0 { fill: #e3dd6e }
.speed1 { fill: #8fcf7a }
.speed2 { fill: #35ad93 }
.speed3 { fill: #2580a5 }
.speed4 { fill: #39509b }
.speed5 { fill: #3d1a5e }
</style>
<rect class='paper' x='0' y='0' width='1200' height='1246'/>
<text class='title' x='50' y='46'>Where the wind came from</text>
<text class='note' x='50' y='70'>2025-12-31 18:00 to 2026-01-01 06:00 · the vanes of 2 eras shared among 4 sectors · all roses on one scale</text>
<g class='rose'>
<text class='heading middle' x='200' y='120'>Whole period</text>
<text class='note middle' x='200' y='140'>4 h observed · mean from N (353°)</text>
<circle class='grid' cx='200' cy='338' r='22'/>
<circle class='grid' cx='200' cy='338' r='55'/>
<circle class='grid' cx='200' cy='338' r='88'/>
<circle class='grid' cx='200' cy='338' r='121'/>
<circle class='grid' cx='200' cy='338' r='154'/>
<path class='grid' d='M200,316 L200,184'/>
<text class='cardinal middle' x='200' y='168'>N</text>
<path class='grid' d='M215.56,322.44 L308.89,229.11'/>
<text class='small middle' x='323.04' y='218.96'>NE</text>
<path class='grid' d='M222,338 L354,338'/>
<text class='cardinal middle' x='374' y='342'>E</text>
<path class='grid' d='M215.56,353.56 L308.89,446.89'/>
<text class='small middle' x='323.04' y='465.04'>SE</text>
<path class='grid' d='M200,360 L200,492'/>
<text class='cardinal middle' x='200' y='516'>S</text>
<path class='grid' d='M184.44,353.56 L91.11,446.89'/>
<text class='small middle' x='76.96' y='465.04'>SW</text>
<path class='grid' d='M178,338 L46,338'/>
<text class='cardinal middle' x='26' y='342'>W</text>
<path class='grid' d='M184.44,322.44 L91.11,229.11'/>
<text class='small middle' x='76.96' y='218.96'>NW</text>
<path class='speed1' d='M120.24,241.59 A125.13,125.13 0 0 1 279.76,241.59 L214.02,321.05 A22,22 0 0 0 185.98,321.05 Z'/>
<path class='speed1' d='M232.84,310.83 A42.63,42.63 0 0 1 232.84,365.17 L216.95,352.02 A22,22 0 0 0 216.95,323.98 Z'/>
<path class='speed3' d='M264.63,284.54 A83.88,83.88 0 0 1 264.63,391.46 L232.84,365.17 A42.63,42.63 0 0 0 232.84,310.83 Z'/>
<path class='speed1' d='M240.32,386.73 A63.25,63.25 0 0 1 159.68,386.73 L185.98,354.95 A22,22 0 0 0 214.02,354.95 Z'/>
<path class='speed1' d='M151.27,378.32 A63.25,63.25 0 0 1 151.27,297.68 L183.05,323.98 A22,22 0 0 0 183.05,352.02 Z'/>
<path class='speed3' d='M119.48,404.61 A104.5,104.5 0 0 1 119.48,271.39 L151.27,297.68 A63.25,63.25 0 0 0 151.27,378.32 Z'/>
<text class='small middle halo' x='200' y='396'>10%</text>
<text class='small middle halo' x='200' y='429'>20%</text>
<text class='small middle halo' x='200' y='462'>30%</text>
<text class='small middle halo' x='200' y='495'>40%</text>
<text class='calm middle' x='200' y='338'>12.5%</text>
<text class='small middle' x='200' y='349'>calm</text>
<path class='mean' d='M180.31,185.26 L174.99,174.51 L182.74,173.51'/>
</g>
<g class='rose'>
<text class='heading middle' x='600' y='120'>Winter (Dec–Feb)</text>
<text class='note middle' x='600' y='140'>4 h observed · mean from N (353°)</text>
<circle class='grid' cx='600' cy='338' r='22'/>
<circle class='grid' cx='600' cy='338' r='55'/>
<circle class='grid' cx='600' cy='338' r='88'/>
<circle class='grid' cx='600' cy='338' r='121'/>
<circle class='grid' cx='600' cy='338' r='154'/>
<path class='grid' d='M600,316 L600,184'/>
<text class='cardinal middle' x='600' y='168'>N</text>
<path class='grid' d='M615.56,322.44 L708.89,229.11'/>
<text class='small middle' x='723.04' y='218.96'>NE</text>
<path class='grid' d='M622,338 L754,338'/>
<text class='cardinal middle' x='774' y='342'>E</text>
<path class='grid' d='M615.56,353.56 L708.89,446.89'/>
<text class='small middle' x='723.04' y='465.04'>SE</text>
<path class='grid' d='M600,360 L600,492'/>
<text class='cardinal middle' x='600' y='516'>S</text>
<path class='grid' d='M584.44,353.56 L491.11,446.89'/>
<text class='small middle' x='476.96' y='465.04'>SW</text>
<path class='grid' d='M578,338 L446,338'/>
<text class='cardinal middle' x='426' y='342'>W</text>
<path class='grid' d='M584.44,322.44 L491.11,229.11'/>
<text class='small middle' x='476.96' y='218.96'>NW</text>
<path class='speed1' d='M520.24,241.59 A125.13,125.13 0 0 1 679.76,241.59 L614.02,321.05 A22,22 0 0 0 585.98,321.05 Z'/>
<path class='speed1' d='M632.84,310.83 A42.63,42.63 0 0 1 632.84,365.17 L616.95,352.02 A22,22 0 0 0 616.95,323.98 Z'/>
<path class='speed3' d='M664.63,284.54 A83.88,83.88 0 0 1 664.63,391.46 L632.84,365.17 A42.63,42.63 0 0 0 632.84,310.83 Z'/>
<path class='speed1' d='M640.32,386.73 A63.25,63.25 0 0 1 559.68,386.73 L585.98,354.95 A22,22 0 0 0 614.02,354.95 Z'/>
<path class='speed1' d='M551.27,378.32 A63.25,63.25 0 0 1 551.27,297.68 L583.05,323.98 A22,22 0 0 0 583.05,352.02 Z'/>
<path class='speed3' d='M519.48,404.61 A104.5,104.5 0 0 1 519.48,271.39 L551.27,297.68 A63.25,63.25 0 0 0 551.27,378.32 Z'/>
<text class='small middle halo' x='600' y='396'>10%</text>
<text class='small middle halo' x='600' y='429'>20%</text>
<text class='small middle halo' x='600' y='462'>30%</text>
<text class='small middle halo' x='600' y='495'>40%</text>
<text class='calm middle' x='600' y='338'>12.5%</text>
<text class='small middle' x='600' y='349'>calm</text>
<path class='mean' d='M580.31,185.26 L574.99,174.51 L582.74,173.51'/>
</g>
<g class='rose'>
<text class='heading middle' x='1000' y='120'>Spring (Mar–May)</text>
<text class='note middle' x='1000' y='140'>no usable readings</text>
<circle class='grid' cx='1000' cy='338' r='22'/>
<circle class='grid' cx='1000' cy='338' r='55'/>
<circle class='grid' cx='1000' cy='338' r='88'/>
<circle class='grid' cx='1000' cy='338' r='121'/>
<circle class='grid' cx='1000' cy='338' r='154'/>
<path class='grid' d='M1000,316 L1000,184'/>
<text class='cardinal middle' x='1000' y='168'>N</text>
<path class='grid' d='M1015.56,322.44 L1108.89,229.11'/>
<text class='small middle' x='1123.04' y='218.96'>NE</text>
<path class='grid' d='M1022,338 L1154,338'/>
<text class='cardinal middle' x='1174' y='342'>E</text>
<path class='grid' d='M1015.56,353.56 L1108.89,446.89'/>
<text class='small middle' x='1123.04' y='465.04'>SE</text>
<path class='grid' d='M1000,360 L1000,492'/>
<text class='cardinal middle' x='1000' y='516'>S</text>
<path class='grid' d='M984.44,353.56 L891.11,446.89'/>
<text class='small middle' x='876.96' y='465.04'>SW</text>
<path class='grid' d='M978,338 L846,338'/>
<text class='cardinal middle' x='826' y='342'>W</text>
<path class='grid' d='M984.44,322.44 L891.11,229.11'/>
<text class='small middle' x='876.96' y='218.96'>NW</text>
</g>
<g class='rose'>
<text class='heading middle' x='600' y='560'>Summer (Jun–Aug)</text>
<text class='note middle' x='600' y='580'>no usable readings</text>
<circle class='grid' cx='600' cy='778' r='22'/>
<circle class='grid' cx='600' cy='778' r='55'/>
<circle class='grid' cx='600' cy='778' r='88'/>
<circle class='grid' cx='600' cy='778' r='121'/>
<circle class='grid' cx='600' cy='778' r='154'/>
<path class='grid' d='M600,756 L600,624'/>
<text class='cardinal middle' x='600' y='608'>N</text>
<path class='grid' d='M615.56,762.44 L708.89,669.11'/>
<text class='small middle' x='723.04' y='658.96'>NE</text>
<path class='grid' d='M622,778 L754,778'/>
<text class='cardinal middle' x='774' y='782'>E</text>
<path class='grid' d='M615.56,793.56 L708.89,886.89'/>
<text class='small middle' x='723.04' y='905.04'>SE</text>
<path class='grid' d='M600,800 L600,932'/>
<text class='cardinal middle' x='600' y='956'>S</text>
<path class='grid' d='M584.44,793.56 L491.11,886.89'/>
<text class='small middle' x='476.96' y='905.04'>SW</text>
<path class='grid' d='M578,778 L446,778'/>
<text class='cardinal middle' x='426' y='782'>W</text>
<path class='grid' d='M584.44,762.44 L491.11,669.11'/>
<text class='small middle' x='476.96' y='658.96'>NW</text>
</g>
<g class='rose'>
<text class='heading middle' x='1000' y='560'>Autumn (Sep–Nov)</text>
<text class='note middle' x='1000' y='580'>no usable readings</text>
<circle class='grid' cx='1000' cy='778' r='22'/>
<circle class='grid' cx='1000' cy='778' r='55'/>
<circle class='grid' cx='1000' cy='778' r='88'/>
<circle class='grid' cx='1000' cy='778' r='121'/>
<circle class='grid' cx='1000' cy='778' r='154'/>
<path class='grid' d='M1000,756 L1000,624'/>
<text class='cardinal middle' x='1000' y='608'>N</text>
<path class='grid' d='M1015.56,762.44 L1108.89,669.11'/>
<text class='small middle' x='1123.04' y='658.96'>NE</text>
<path class='grid' d='M1022,778 L1154,778'/>
<text class='cardinal middle' x='1174' y='782'>E</text>
<path class='grid' d='M1015.56,793.56 L1108.89,886.89'/>
<text class='small middle' x='1123.04' y='905.04'>SE</text>
<path class='grid' d='M1000,800 L1000,932'/>
<text class='cardinal middle' x='1000' y='956'>S</text>
<path class='grid' d='M984.44,793.56 L891.11,886.89'/>
<text class='small middle' x='876.96' y='905.04'>SW</text>
<path class='grid' d='M978,778 L846,778'/>
<text class='cardinal middle' x='826' y='782'>W</text>
<path class='grid' d='M984.44,762.44 L891.11,669.11'/>
<text class='small middle' x='876.96' y='658.96'>NW</text>
</g>
<text class='heading' x='50' y='560'>Wind speed (m/s)</text>
<rect class='speed0' x='50' y='576' width='26' height='15'/>
<text class='label' x='86' y='588'>0.5–1</text>
<rect class='speed1' x='50' y='596' width='26' height='15'/>
<text class='label' x='86' y='608'>1–1.5</text>
<rect class='speed2' x='50' y='616' width='26' height='15'/>
<text class='label' x='86' y='628'>1.5–2</text>
<rect class='speed3' x='50' y='636' width='26' height='15'/>
<text class='label' x='86' y='648'>2+</text>
<text class='note' x='50' y='714'>Calm is below 0.5 m/s.</text>
<text class='note' x='50' y='732'>Rings are shares of the time that wasn&#39;t excluded.</text>
<text class='note' x='50' y='750'>The arrowhead marks the mean direction.</text>
<text class='heading' x='50' y='786'>Where the time went</text>
<text class='label' x='50' y='814'>Petals</text>
<text class='right' x='330' y='814'>12,600 s</text>
<text class='note right' x='385' y='814'>29.2%</text>
<text class='label' x='50' y='834'>Calm</text>
<text class='right' x='330' y='834'>1,800 s</text>
<text class='note right' x='385' y='834'>4.2%</text>
<text class='label' x='50' y='854'>Excluded: no readings</text>
<text class='right' x='330' y='854'>0 s</text>
<text class='note right' x='385' y='854'>0.0%</text>
<text class='label' x='50' y='874'>Excluded: incomplete readings</text>
<text class='right' x='330' y='874'>0 s</text>
<text class='note right' x='385' y='874'>0.0%</text>
<text class='label' x='50' y='894'>Excluded: a jammed vane</text>
<text class='right' x='330' y='894'>25,200 s</text>
<text class='note right' x='385' y='894'>58.3%</text>
<text class='label' x='50' y='914'>Excluded: skipped time</text>
<text class='right' x='330' y='914'>3,600 s</text>
<text class='note right' x='385' y='914'>8.3%</text>
<text class='label' x='50' y='934'>Whole period</text>
<text class='right' x='330' y='934'>43,200 s</text>
<text class='note right' x='385' y='934'>100.0%</text>
<path class='grid' d='M50,920 L385,920'/>
<style>
.list { font-weight: bold }
.change { fill: #26303a; stroke: #26303a }
.jam-key { fill: #d1492e }
.skip, .skip-key { fill: #66788a }
</style>
<text class='heading' x='50' y='996'>The station through its history</text>
<rect class='period' x='50' y='1012' width='1100' height='16'/>
<path class='grid' d='M600,1028 L600,1033'/>
<text class='small middle' x='600' y='1044'>2026</text>
<path class='change' d='M233.33,1028 L233.33,1012 L229.33,1005 L237.33,1005 L233.33,1012'/>
<path class='change' d='M57,1071 L57,1065 L53,1058 L61,1058 L57,1065'/>
<text class='list' x='72' y='1070'>Vanes</text>
<text class='label' x='50' y='1090'>2025-12-31 18:00 to 2025-12-31 20:00, 8 positions</text>
<text class='label' x='50' y='1110'>2025-12-31 20:00 to 2026-01-01 06:00, 360 positions, turned -10.5°</text>
<rect class='jam-key' x='50' y='1131' width='14' height='12'/>
<text class='list' x='72' y='1142'>Jams</text>
<rect class='jam' x='233.33' y='1012' width='641.67' height='16'/>
<text class='label' x='50' y='1162'>2025-12-31 20:00 to 2026-01-01 03:00, stuck at SSW (193°) for 7 h</text>
<rect class='skip' x='966.67' y='1020' width='91.67' height='8'/>
<rect class='skip-key' x='50' y='1186' width='14' height='8'/>
<text class='list' x='72' y='1194'>Skips</text>
<svg x='50' y='1200' width='1100' height='20' viewBox='50 1200 1100 20'>
<text class='label' x='50' y='1214'>2026-01-01 04:00 to 2026-01-01 05:00, ice &amp; a &lt;ladder&gt;</text>
</svg>
</svg>
