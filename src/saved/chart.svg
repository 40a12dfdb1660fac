<svg xmlns='http://www.w3.org/2000/svg' width='1200' height='1102' viewBox='0 0 1200 1102'>
<style>
text { font-family: Helvetica, Arial, sans-serif; font-size: 13px; fill: #26303a }
.title { font-size: 26px; font-weight: bold }
.heading { font-size: 17px; font-weight: bold }
.cardinal, .calm { font-size: 12px; font-weight: bold }
.note { fill: #5d6873 }
.small { font-size: 10px; fill: #5d6873 }
.middle { text-anchor: middle }
.right { text-anchor: end }
.halo { stroke: #fdfcf8; stroke-width: 3px; stroke-linejoin: round; paint-order: stroke }
.paper { fill: #fdfcf8 }
.grid { fill: none; stroke: #d9dbd8 }
.mean { fill: #26303a }
.period { fill: #e6e8e4 }
.jam { fill: #d1492e }
.speed0 { fill: #e3dd6e }
.speed1 { fill: #8fcf7a }
.speed2 { fill: #35ad93 }
.speed3 { fill: #2580a5 }
.speed4 { fill: #39509b }
.speed5 { fill: #3d1a5e }
</style>
<rect class='paper' x='0' y='0' width='1200' height='1102'/>
<text class='title' x='50' y='46'>Where the wind came from</text>
<text class='note' x='50' y='70'>2025-12-31 18:00 to 2026-01-01 06:00 · 360 vane positions shared among 4 sectors · all roses on one scale</text>
<g class='rose'>
<text class='heading middle' x='200' y='120'>Whole period</text>
<text class='note middle' x='200' y='140'>5 h observed · mean from NNE (21°)</text>
<circle class='grid' cx='200' cy='338' r='22'/>
<circle class='grid' cx='200' cy='338' r='55'/>
<circle class='grid' cx='200' cy='338' r='88'/>
<circle class='grid' cx='200' cy='338' r='121'/>
<circle class='grid' cx='200' cy='338' r='154'/>
<path class='grid' d='M200,316 L200,184'/>
<text class='cardinal middle' x='200' y='168'>N</text>
<path class='grid' d='M215.56,322.44 L308.89,229.11'/>
<text class='small middle' x='323.04' y='218.96'>NE</text>
<path class='grid' d='M222,338 L354,338'/>
<text class='cardinal middle' x='374' y='342'>E</text>
<path class='grid' d='M215.56,353.56 L308.89,446.89'/>
<text class='small middle' x='323.04' y='465.04'>SE</text>
<path class='grid' d='M200,360 L200,492'/>
<text class='cardinal middle' x='200' y='516'>S</text>
<path class='grid' d='M184.44,353.56 L91.11,446.89'/>
<text class='small middle' x='76.96' y='465.04'>SW</text>
<path class='grid' d='M178,338 L46,338'/>
<text class='cardinal middle' x='26' y='342'>W</text>
<path class='grid' d='M184.44,322.44 L91.11,229.11'/>
<text class='small middle' x='76.96' y='218.96'>NW</text>
<path class='speed1' d='M133.39,257.48 A104.5,104.5 0 0 1 266.61,257.48 L214.02,321.05 A22,22 0 0 0 185.98,321.05 Z'/>
<path class='speed3' d='M112.35,232.05 A137.5,137.5 0 0 1 287.65,232.05 L266.61,257.48 A104.5,104.5 0 0 0 133.39,257.48 Z'/>
<path class='speed1' d='M229.66,313.46 A38.5,38.5 0 0 1 229.66,362.54 L216.95,352.02 A22,22 0 0 0 216.95,323.98 Z'/>
<path class='speed3' d='M280.52,271.39 A104.5,104.5 0 0 1 280.52,404.61 L229.66,362.54 A38.5,38.5 0 0 0 229.66,313.46 Z'/>
<path class='speed1' d='M235.06,380.38 A55,55 0 0 1 164.94,380.38 L185.98,354.95 A22,22 0 0 0 214.02,354.95 Z'/>
<path class='speed1' d='M157.62,373.06 A55,55 0 0 1 157.62,302.94 L183.05,323.98 A22,22 0 0 0 183.05,352.02 Z'/>
<path class='speed3' d='M132.19,394.09 A88,88 0 0 1 132.19,281.91 L157.62,302.94 A55,55 0 0 0 157.62,373.06 Z'/>
<text class='small middle halo' x='200' y='396'>10%</text>
<text class='small middle halo' x='200' y='429'>20%</text>
<text class='small middle halo' x='200' y='462'>30%</text>
<text class='small middle halo' x='200' y='495'>40%</text>
<text class='calm middle' x='200' y='338'>10.0%</text>
<text class='small middle' x='200' y='349'>calm</text>
<path class='mean' d='M254.48,193.96 L254.84,181.96 L262.15,184.73'/>
</g>
<g class='rose'>
<text class='heading middle' x='600' y='120'>Winter (Dec–Feb)</text>
<text class='note middle' x='600' y='140'>5 h observed · mean from NNE (21°)</text>
<circle class='grid' cx='600' cy='338' r='22'/>
<circle class='grid' cx='600' cy='338' r='55'/>
<circle class='grid' cx='600' cy='338' r='88'/>
<circle class='grid' cx='600' cy='338' r='121'/>
<circle class='grid' cx='600' cy='338' r='154'/>
<path class='grid' d='M600,316 L600,184'/>
<text class='cardinal middle' x='600' y='168'>N</text>
<path class='grid' d='M615.56,322.44 L708.89,229.11'/>
<text class='small middle' x='723.04' y='218.96'>NE</text>
<path class='grid' d='M622,338 L754,338'/>
<text class='cardinal middle' x='774' y='342'>E</text>
<path class='grid' d='M615.56,353.56 L708.89,446.89'/>
<text class='small middle' x='723.04' y='465.04'>SE</text>
<path class='grid' d='M600,360 L600,492'/>
<text class='cardinal middle' x='600' y='516'>S</text>
<path class='grid' d='M584.44,353.56 L491.11,446.89'/>
<text class='small middle' x='476.96' y='465.04'>SW</text>
<path class='grid' d='M578,338 L446,338'/>
<text class='cardinal middle' x='426' y='342'>W</text>
<path class='grid' d='M584.44,322.44 L491.11,229.11'/>
<text class='small middle' x='476.96' y='218.96'>NW</text>
<path class='speed1' d='M533.39,257.48 A104.5,104.5 0 0 1 666.61,257.48 L614.02,321.05 A22,22 0 0 0 585.98,321.05 Z'/>
<path class='speed3' d='M512.35,232.05 A137.5,137.5 0 0 1 687.65,232.05 L666.61,257.48 A104.5,104.5 0 0 0 533.39,257.48 Z'/>
<path class='speed1' d='M629.66,313.46 A38.5,38.5 0 0 1 629.66,362.54 L616.95,352.02 A22,22 0 0 0 616.95,323.98 Z'/>
<path class='speed3' d='M680.52,271.39 A104.5,104.5 0 0 1 680.52,404.61 L629.66,362.54 A38.5,38.5 0 0 0 629.66,313.46 Z'/>
<path class='speed1' d='M635.06,380.38 A55,55 0 0 1 564.94,380.38 L585.98,354.95 A22,22 0 0 0 614.02,354.95 Z'/>
<path class='speed1' d='M557.62,373.06 A55,55 0 0 1 557.62,302.94 L583.05,323.98 A22,22 0 0 0 583.05,352.02 Z'/>
<path class='speed3' d='M532.19,394.09 A88,88 0 0 1 532.19,281.91 L557.62,302.94 A55,55 0 0 0 557.62,373.06 Z'/>
<text class='small middle halo' x='600' y='396'>10%</text>
<text class='small middle halo' x='600' y='429'>20%</text>
<text class='small middle halo' x='600' y='462'>30%</text>
<text class='small middle halo' x='600' y='495'>40%</text>
<text class='calm middle' x='600' y='338'>10.0%</text>
<text class='small middle' x='600' y='349'>calm</text>
<path class='mean' d='M654.48,193.96 L654.84,181.96 L662.15,184.73'/>
</g>
<g class='rose'>
<text class='heading middle' x='1000' y='120'>Spring (Mar–May)</text>
<text class='note middle' x='1000' y='140'>no usable readings</text>
<circle class='grid' cx='1000' cy='338' r='22'/>
<circle class='grid' cx='1000' cy='338' r='55'/>
<circle class='grid' cx='1000' cy='338' r='88'/>
<circle class='grid' cx='1000' cy='338' r='121'/>
<circle class='grid' cx='1000' cy='338' r='154'/>
<path class='grid' d='M1000,316 L1000,184'/>
<text class='cardinal middle' x='1000' y='168'>N</text>
<path class='grid' d='M1015.56,322.44 L1108.89,229.11'/>
<text class='small middle' x='1123.04' y='218.96'>NE</text>
<path class='grid' d='M1022,338 L1154,338'/>
<text class='cardinal middle' x='1174' y='342'>E</text>
<path class='grid' d='M1015.56,353.56 L1108.89,446.89'/>
<text class='small middle' x='1123.04' y='465.04'>SE</text>
<path class='grid' d='M1000,360 L1000,492'/>
<text class='cardinal middle' x='1000' y='516'>S</text>
<path class='grid' d='M984.44,353.56 L891.11,446.89'/>
<text class='small middle' x='876.96' y='465.04'>SW</text>
<path class='grid' d='M978,338 L846,338'/>
<text class='cardinal middle' x='826' y='342'>W</text>
<path class='grid' d='M984.44,322.44 L891.11,229.11'/>
<text class='small middle' x='876.96' y='218.96'>NW</text>
</g>
<g class='rose'>
<text class='heading middle' x='600' y='560'>Summer (Jun–Aug)</text>
<text class='note middle' x='600' y='580'>no usable readings</text>
<circle class='grid' cx='600' cy='778' r='22'/>
<circle class='grid' cx='600' cy='778' r='55'/>
<circle class='grid' cx='600' cy='778' r='88'/>
<circle class='grid' cx='600' cy='778' r='121'/>
<circle class='grid' cx='600' cy='778' r='154'/>
<path class='grid' d='M600,756 L600,624'/>
<text class='cardinal middle' x='600' y='608'>N</text>
<path class='grid' d='M615.56,762.44 L708.89,669.11'/>
<text class='small middle' x='723.04' y='658.96'>NE</text>
<path class='grid' d='M622,778 L754,778'/>
<text class='cardinal middle' x='774' y='782'>E</text>
<path class='grid' d='M615.56,793.56 L708.89,886.89'/>
<text class='small middle' x='723.04' y='905.04'>SE</text>
<path class='grid' d='M600,800 L600,932'/>
<text class='cardinal middle' x='600' y='956'>S</text>
<path class='grid' d='M584.44,793.56 L491.11,886.89'/>
<text class='small middle' x='476.96' y='905.04'>SW</text>
<path class='grid' d='M578,778 L446,778'/>
<text class='cardinal middle' x='426' y='782'>W</text>
<path class='grid' d='M584.44,762.44 L491.11,669.11'/>
<text class='small middle' x='476.96' y='658.96'>NW</text>
</g>
<g class='rose'>
<text class='heading middle' x='1000' y='560'>Autumn (Sep–Nov)</text>
<text class='note middle' x='1000' y='580'>no usable readings</text>
<circle class='grid' cx='1000' cy='778' r='22'/>
<circle class='grid' cx='1000' cy='778' r='55'/>
<circle class='grid' cx='1000' cy='778' r='88'/>
<circle class='grid' cx='1000' cy='778' r='121'/>
<circle class='grid' cx='1000' cy='778' r='154'/>
<path class='grid' d='M1000,756 L1000,624'/>
<text class='cardinal middle' x='1000' y='608'>N</text>
<path class='grid' d='M1015.56,762.44 L1108.89,669.11'/>
<text class='small middle' x='1123.04' y='658.96'>NE</text>
<path class='grid' d='M1022,778 L1154,778'/>
<text class='cardinal middle' x='1174' y='782'>E</text>
<path class='grid' d='M1015.56,793.56 L1108.89,886.89'/>
<text class='small middle' x='1123.04' y='905.04'>SE</text>
<path class='grid' d='M1000,800 L1000,932'/>
<text class='cardinal middle' x='1000' y='956'>S</text>
<path class='grid' d='M984.44,793.56 L891.11,886.89'/>
<text class='small middle' x='876.96' y='905.04'>SW</text>
<path class='grid' d='M978,778 L846,778'/>
<text class='cardinal middle' x='826' y='782'>W</text>
<path class='grid' d='M984.44,762.44 L891.11,669.11'/>
<text class='small middle' x='876.96' y='658.96'>NW</text>
</g>
<text class='heading' x='50' y='560'>Wind speed (m/s)</text>
<rect class='speed0' x='50' y='576' width='26' height='15'/>
<text class='label' x='86' y='588'>0.5–1</text>
<rect class='speed1' x='50' y='596' width='26' height='15'/>
<text class='label' x='86' y='608'>1–1.5</text>
<rect class='speed2' x='50' y='616' width='26' height='15'/>
<text class='label' x='86' y='628'>1.5–2</text>
<rect class='speed3' x='50' y='636' width='26' height='15'/>
<text class='label' x='86' y='648'>2+</text>
<text class='note' x='50' y='714'>Calm is below 0.5 m/s.</text>
<text class='note' x='50' y='732'>Rings are shares of the time that wasn&#39;t excluded.</text>
<text class='note' x='50' y='750'>The arrowhead marks the mean direction.</text>
<text class='heading' x='50' y='786'>Where the time went</text>
<text class='label' x='50' y='814'>Petals</text>
<text class='right' x='330' y='814'>16,200 s</text>
<text class='note right' x='385' y='814'>37.5%</text>
<text class='label' x='50' y='834'>Calm</text>
<text class='right' x='330' y='834'>1,800 s</text>
<text class='note right' x='385' y='834'>4.2%</text>
<text class='label' x='50' y='854'>Excluded: no readings</text>
<text class='right' x='330' y='854'>0 s</text>
<text class='note right' x='385' y='854'>0.0%</text>
<text class='label' x='50' y='874'>Excluded: incomplete readings</text>
<text class='right' x='330' y='874'>0 s</text>
<text class='note right' x='385' y='874'>0.0%</text>
<text class='label' x='50' y='894'>Excluded: a jammed vane</text>
<text class='right' x='330' y='894'>25,200 s</text>
<text class='note right' x='385' y='894'>58.3%</text>
<text class='label' x='50' y='914'>Whole period</text>
<text class='right' x='330' y='914'>43,200 s</text>
<text class='note right' x='385' y='914'>100.0%</text>
<path class='grid' d='M50,900 L385,900'/>
<text class='heading' x='50' y='996'>When the vane seemed jammed</text>
<rect class='period' x='50' y='1012' width='1100' height='16'/>
<path class='grid' d='M600,1028 L600,1033'/>
<text class='small middle' x='600' y='1044'>2026</text>
<rect class='jam' x='233.33' y='1012' width='641.67' height='16'/>
<text class='label' x='50' y='1070'>2025-12-31 20:00 to 2026-01-01 03:00, stuck at SSW (203°) for 7 h</text>
</svg>
