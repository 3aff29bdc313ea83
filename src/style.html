<style>
svg { font: 13px "Helvetica Neue", Arial, sans-serif; fill: #eef2fa }
.title { font-size: 30px; font-weight: bold }
.heading { font-size: 21px; font-weight: bold }
.soft { font-size: 14px; fill: #aab6d0 }
.room { fill: #1d2438 }
.reading { font-size: 15px; font-weight: bold }
.badge { font-size: 12px; font-weight: bold; fill: #fff }
.face { stroke: #1d2438; stroke-width: 1.5; stroke-linecap: round }
.notch { font-size: 11px; font-weight: bold; fill: #1d2438 }
.section { stroke: #1d2438; stroke-width: 0.8 }
.parcels { stroke: #fff; stroke-opacity: 0.8; stroke-width: 2.2; stroke-linecap: round; stroke-dasharray: 0 14; animation: drift linear infinite }
@keyframes drift { to { stroke-dashoffset: -14 } }
.flame { animation: flicker 0.4s alternate infinite }
@keyframes flicker { to { fill: #ff6a1c } }
.room-line { fill: none; stroke: #ffd48c; stroke-opacity: 0.5; stroke-width: 1.2 }
.slowest-line { fill: none; stroke: #ff4d6a; stroke-width: 3 }
.middle { text-anchor: middle }
.end { text-anchor: end }
</style>
