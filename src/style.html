<style>
svg { font: 13px "Helvetica Neue", Arial, sans-serif; fill: #eef2fa }
.title { font-size: 30px; font-weight: bold }
.heading { font-size: 21px; font-weight: bold }
.soft { font-size: 14px; fill: #aab6d0 }
.room { fill: #1d2438 }
.reading { font-size: 15px; font-weight: bold }
.badge { font-size: 12px; font-weight: bold; fill: #fff }
.face { stroke: #1d2438; stroke-width: 1.5; stroke-linecap: round }
.middle { text-anchor: middle }
.end { text-anchor: end }
</style>
