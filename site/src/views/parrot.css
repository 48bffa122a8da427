.parrot { display: block; width: 100%; height: 100%; }
.parrot * { transform-box: view-box; }

.red { fill: #ea4335; }
.dark-red { fill: #c22b2b; }
.yellow { fill: #ffc53d; }
.blue { fill: #3384e0; }
.perch { fill: #a8763e; }
.cheek { fill: #fff8ec; }
.bill { fill: #f5deb0; }
.throat { fill: #6e1423; }
.pupil { fill: #221a1a; }
.eye { fill: #ffe68a; stroke: #221a1a; stroke-width: 2; }

.toes, .wrinkles, .brow, .string { fill: none; stroke-linecap: round; }
.toes { stroke: #9b9aa3; stroke-width: 8; }
.wrinkles { stroke: #e9a69a; stroke-width: 2; }
.brow { stroke: #221a1a; stroke-width: 6; }
.string { stroke: #f5deb0; stroke-width: 1.5; }

.chart path { stroke: #ffffff22; }
.chart text { fill: #ffffff77; font: 10px var(--font-typed); }

.placard rect { fill: #191d1f; stroke: #fff8ec; stroke-width: 2; }
.placard text { fill: #fff8ec; font: 11px var(--font-typed); text-anchor: middle; }
.placard .name { font-size: 19px; font-weight: bold; letter-spacing: 3px; }

.head { transform-origin: 160px 150px; transition: rotate 140ms; }
.jaw { fill: #7a6a62; transform-origin: 199px 120px; transition: rotate 60ms; }
.crest { transform-origin: 150px 70px; transition: rotate 200ms; }
.wing { transform-origin: 125px 162px; }

.lid {
  fill: #e9a69a;
  stroke: #221a1a;
  stroke-width: 2;
  transform-origin: 179px 80px;
  animation: blink 5s infinite;
}

.ruffled .lid { visibility: hidden; }
.ruffled .crest.low { rotate: 8deg; }
.ruffled .crest.middle { rotate: 14deg; }
.ruffled .crest.high { rotate: 22deg; }
.ruffled .wing { animation: flap 170ms 6 alternate ease-out; }

@keyframes blink {
  0%, 94%, 100% { scale: 1 1; }
  97% { scale: 1 1.9; }
}

@keyframes flap {
  to { rotate: 55deg; }
}

@media (prefers-reduced-motion: reduce) {
  .lid, .ruffled .wing { animation: none; }
}
