/* The drawing. A px here is a millimeter of the computer. */
.cutaway { flex: none; width: min(100%, max(600px, 100dvh - 180px) * var(--shape)); user-select: none }

.cutaway text { font-size: 6.6px; fill: #c3cede; text-anchor: middle; dominant-baseline: central; pointer-events: none }
.cutaway .name { font-size: 7.6px; font-weight: 700 }
.cutaway .large { font-size: 11.5px }
.cutaway .start { text-anchor: start }

.wall { fill: url(#cut); stroke: #7c8ca6; stroke-width: .8 }
.tray { fill: #161d2a; stroke: #7c8ca6; stroke-width: .8 }
.foot { fill: #2b3648 }
.vent { fill: url(#mesh) }
.opening { fill: var(--ink); stroke: #7c8ca6; stroke-width: .5 }
.circuit { fill: url(#traces); stroke: #2c7a66 }
.metal { fill: #2e394c; stroke: #55637c; stroke-width: .7 }
.choke { fill: #3a4a52 }
.capacitor { fill: #6b7c86; stroke: #26343a }
.inlet { fill: #0b1016; stroke: #c9bfa8; stroke-width: .7 }

.socket rect { fill: #0b1016; stroke: #6d8a8c; stroke-width: .7 }
.socket[data-kind=cooler_mount] rect { fill: none; stroke-dasharray: 5 54 5 0 }
.socket:is([data-kind=bay], [data-kind=radiator]) rect { fill: #111722; stroke: #55637c; stroke-dasharray: 3 2 }
.socket[data-kind=fan] text { font-size: 5.8px }
.socket[data-kind$=plug] rect { fill: var(--wire); stroke: var(--wire) }
.socket[data-kind$=plug] text { fill: var(--ink); font-weight: 700 }
.socket[data-kind$=plug].free rect { fill: #0b1016 }
.socket[data-kind$=plug].free text { fill: var(--wire) }

.cable { fill: none; stroke: var(--wire); stroke-width: 1.8; pointer-events: none }
.cable .sleeve { stroke: var(--ink); stroke-width: 3 }
.cable[data-kind=fan] { stroke-width: 1 }
.power-inlet { fill: var(--wire); stroke: var(--ink); stroke-width: .8 }

.cutaway .covered { pointer-events: none }
.cutaway .covered rect { fill: url(#hatch); fill-opacity: .85; stroke: #e6ebf3; stroke-width: .6; stroke-dasharray: 2 1.5 }
.cutaway .covered text { fill: #fff; stroke: #12161f; stroke-width: 2; paint-order: stroke }

.part .body { fill: var(--tint); stroke: var(--ink); stroke-width: .8; filter: drop-shadow(0 1.5px 1.5px #0009) }
.part text { fill: var(--ink) }
.part { cursor: grab; outline: none }
.part:is(:hover, :focus-visible, [aria-pressed=true]) .body { stroke: #fff; stroke-width: 1.8 }
.name-plate { fill: var(--tint) }
.lid { fill: #eef2f8; stroke: #8d99ad; stroke-width: .6 }
.part[data-role=processor] .name { font-size: 6.8px }
.fins { fill: url(#fins) }
.flat-fins { fill: url(#flat-fins) }
.heat-pipe { fill: #d58e5f; stroke: #8c5532 }
.heat-pipe.long { stroke: #c9855a; stroke-width: 3; stroke-linecap: round }
.bracket { fill: #c3cede; stroke: var(--ink); stroke-width: .6 }
.contacts { fill: #f0cf74 }
.screw { fill: var(--ink); opacity: .55 }
.hose { fill: none; stroke: #080c13; stroke-width: 6; pointer-events: none }
.hose.shine { stroke: #3f6573; stroke-width: 4 }
.coolant { fill: #14303a; stroke: #14303a; stroke-width: 2; stroke-dasharray: 10 7.54 }
.fan circle { fill: #10161f }
.fan .blades { fill: #4f8f9e }
.fan .hub { fill: var(--tint) }

.socket.dead rect { fill: #2e1216; stroke: var(--off) }
.socket.dead text { fill: var(--off) }
.part[data-tone=off] { --tint: #7d8799 }
.part:is([data-tone=off], [data-tone=slow]) > :where(.body) { stroke: var(--tone); stroke-width: 1.8 }

.mark { pointer-events: none }
.mark path { fill: none; stroke-linecap: round }
.halo { stroke: var(--ink); stroke-width: 4.2 }
.blame { stroke: var(--tone); stroke-width: 2.2; stroke-dasharray: 1 4 }
.culprit { fill: var(--tone); stroke: var(--ink) }
.victim { fill: var(--ink); stroke: var(--tone); stroke-width: 1.3 }
.tag rect { fill: var(--tone); stroke: var(--ink) }
.cutaway .tag text { fill: var(--ink); font-size: 7.4px; font-weight: 700 }

.target { fill: var(--tone); fill-opacity: .14; stroke: var(--tone); stroke-width: 1.5; stroke-dasharray: 3 2; pointer-events: none }
.target.free { stroke-dasharray: none; pointer-events: auto; cursor: pointer }
.target:hover { fill-opacity: .4 }
.outline { fill: var(--tint); fill-opacity: .35; stroke: #fff; stroke-dasharray: 4 2; pointer-events: none }
.part.lifted { opacity: .8; pointer-events: none; animation: none }
.cutaway:has(.lifted) .part[aria-pressed=true] { opacity: .3; cursor: grabbing }

@media (prefers-reduced-motion: no-preference) {
  .part { animation: seat .35s ease-out }
  .blame { animation: flow .7s linear infinite }
  .blades { animation: spin 4s linear infinite }
}

@keyframes seat { from { opacity: 0; translate: 0 -8px } }
@keyframes flow { to { stroke-dashoffset: -5 } }
@keyframes spin { to { rotate: 360deg } }
