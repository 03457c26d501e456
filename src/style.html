<style>
svg { font: 12px sans-serif; fill: #b5cbd3; background: #0b1720 }
.title { font: 26px Georgia, serif; fill: #f4ead8 }
.caption { font-size: 13px }
.name { text-anchor: middle }
.names text { stroke: #0b1720; stroke-width: 0.4em; stroke-linejoin: round; paint-order: stroke }
.post { stroke: #000; stroke-opacity: 0.2; stroke-width: 4 }
.guide { stroke: #8fd8ff; stroke-opacity: 0.3; stroke-dasharray: 1 6; stroke-linecap: round }
.basin { fill: url(#pool); stroke: #7d8b8f; stroke-width: 6 }
.pipe { fill: none; stroke: #b08d57; stroke-width: 7 }
.fitting { fill: #d9b877 }
.hollow { fill: #0c1f2a; fill-opacity: 0.75 }
.water { fill: url(#depth) }
.drops { fill: #8fd8ff }
.ripples { fill: none; stroke: url(#fade); stroke-width: 4 }
.wall, .pivot { stroke-linecap: round; stroke-linejoin: round; vector-effect: non-scaling-stroke }
.wall { fill: none }
.pivot { fill: #0c1f2a }
.label { text-anchor: end }
.tick { text-anchor: middle; font-size: 11px }
.grid { stroke: #fff; stroke-opacity: 0.15 }
.cycle { fill: #000; fill-opacity: 0.22 }
.bracket { fill: none; stroke: #b5cbd3 }
.playhead { stroke: #fff; stroke-width: 1.5 }
</style>
<linearGradient id="dusk" x2="0" y2="1"><stop stop-color="#101f33"/><stop offset="1" stop-color="#1d4448"/></linearGradient>
<linearGradient id="stone" x2="0" y2="1"><stop stop-color="#66757a"/><stop offset="1" stop-color="#354247"/></linearGradient>
<linearGradient id="pool" x2="0" y2="1"><stop stop-color="#16506e"/><stop offset="1" stop-color="#2d8cb5"/></linearGradient>
<linearGradient id="depth" x2="0" y2="1"><stop stop-color="#c4eeff"/><stop offset="0.06" stop-color="#5cc2f2"/><stop offset="0.8" stop-color="#1f74b0"/></linearGradient>
<radialGradient id="fade" gradientUnits="userSpaceOnUse" cx="0" cy="0" r="43"><stop stop-color="#fff"/><stop offset="1" stop-color="#c4eeff" stop-opacity="0"/></radialGradient>
