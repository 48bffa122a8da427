// The accused, on a perch in front of a police height chart.

// `gape` is how far the beak is open, from 0 to 1.
pub view Parrot(gape: F64, is_ruffled: Bool) {
  <svg
    class="parrot"
    class.ruffled={is_ruffled}
    viewBox="0 0 340 330"
    role="img"
    aria-label="An indignant scarlet macaw"
  >
    <HeightChart/>
    <Body/>
    <g class="head" style.rotate="{gape * -9.0}deg"><Head gape={gape}/></g>
    <g class="placard">
      <path class="string" d="M 176 222 Q 160 180 122 150 M 246 222 L 204 148"/>
      <rect x="158" y="218" width="112" height="46" rx="4"/>
      <text x="214" y="240" class="name">"POLLY"</text>
      <text x="214" y="255">"(allegedly)"</text>
    </g>
  </svg>
}

view HeightChart() {
  <g class="chart">
    for line in 0..5 {
      y = 42 + line * 50
      <path d="M -400 {y} H 740"/>
      <text x="296" y={y - 5}>"{50 - line * 10} cm"</text>
    }
  </g>
}

view Body() {
  <path class="blue" d="M 112 250 Q 80 290 66 326 Q 118 312 142 270 Z"/>
  <path class="dark-red" d="M 126 256 Q 106 294 102 329 Q 146 312 160 270 Z"/>
  <rect class="perch" x="30" y="286" width="280" height="15" rx="7.5"/>
  <path
    class="red"
    d="M 110 125 C 84 180 92 250 132 280 Q 160 290 186 278 C 226 248 230 190 204 140 Z"
  />
  <path class="toes" d="M 140 282 q -4 8 -2 16 M 150 283 v 17 M 174 283 v 17 M 184 281 q 4 9 2 17"/>
  <g class="wing">
    <path
      class="blue"
      d="M 86 205 Q 70 250 76 292 Q 90 284 97 270 Q 100 280 102 282 Q 116 270 121 256 Q 126 262 128 262 Q 150 236 154 200 Z"
    />
    <path
      class="yellow"
      d="M 90 186 Q 80 210 81 230 Q 92 238 101 226 Q 112 242 124 226 Q 138 236 149 220 Q 156 204 154 186 Z"
    />
    <path
      class="dark-red"
      d="M 118 152 Q 92 166 86 202 Q 98 212 107 198 Q 118 214 130 199 Q 144 208 155 194 Q 154 158 118 152 Z"
    />
  </g>
}

view Head(gape: F64) {
  <path class="crest low yellow" d="M 140 76 Q 100 84 76 58 Q 116 44 146 62 Z"/>
  <path class="crest middle dark-red" d="M 140 72 Q 106 60 96 28 Q 136 30 154 60 Z"/>
  <path class="crest high red" d="M 144 66 Q 124 44 130 16 Q 160 30 164 60 Z"/>
  <circle class="red" cx="160" cy="108" r="57"/>
  <path class="cheek" d="M 204 72 C 170 56 146 78 152 106 C 156 130 182 146 206 138 Z"/>
  <path class="wrinkles" d="M 164 116 q 12 8 26 5 M 172 127 q 9 5 19 3"/>
  <path class="throat" d="M 200 108 L 226 120 L 204 142 Z"/>
  <path
    class="jaw"
    style.rotate="{gape * 38.0}deg"
    d="M 199 116 L 238 124 Q 238 150 212 151 Q 194 142 199 116 Z"
  />
  <path
    class="bill"
    d="M 204 70 C 246 64 276 108 246 160 Q 244 134 230 126 Q 214 118 198 118 Q 208 96 204 70 Z"
  />
  <ellipse class="pupil" cx="216" cy="83" rx="3" ry="2"/>
  <circle class="eye" cx="179" cy="94" r="13"/>
  <circle class="pupil" cx="182" cy="96" r="5.5"/>
  <path class="lid" d="M 165 94 a 14 14 0 0 1 28 0 Z"/>
  <path class="brow" d="M 161 72 L 197 83"/>
}
