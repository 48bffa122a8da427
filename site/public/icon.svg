<svg xmlns="http://www.w3.org/2000/svg" viewBox="98 26 166 166">
  <circle fill="#ea4335" cx="160" cy="108" r="57"/>
  <path fill="#fff8ec" d="M 204 72 C 170 56 146 78 152 106 C 156 130 182 146 206 138 Z"/>
  <path fill="#7a6a62" d="M 199 116 L 238 124 Q 238 150 212 151 Q 194 142 199 116 Z"/>
  <path fill="#ffc53d" d="M 204 70 C 246 64 276 108 246 160 Q 244 134 230 126 Q 214 118 198 118 Z"/>
  <circle fill="#221a1a" cx="180" cy="96" r="10"/>
</svg>
