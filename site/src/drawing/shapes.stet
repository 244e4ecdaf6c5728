// The simple shapes that the drawing is made of.
import ../catalog/geometry { Point, Rect }

pub view Plate(at: Rect, corner: F64 = 1.5, ...rect) {
  <rect x={at.x} y={at.y} width={at.width} height={at.height} rx={corner} .../>
}

// Words in the middle of a rectangle, along its longer side.
pub view Caption(at: Rect, words: Str, ...text) {
  center = at.center()
  turn = if at.height > 2 * at.width { -90 } else { 0 }
  <text transform="translate({center.x} {center.y}) rotate({turn})" ...>{words}</text>
}

pub view Fan(center: Point, radius: Int) {
  <g class="fan" transform="translate({center.x} {center.y}) scale({F64(radius) / 10.0})">
    <circle r="10"/>
    <g class="blades">
      for blade in 0..9 {
        <path
          d="M0-3C2-5 1-8-1-9.2A9.3 9.3 0 0 1 4-8.4C5-6 4-3 2-2Z"
          transform="rotate({blade * 40})"
        />
      }
    </g>
    <circle class="hub" r="3.4"/>
  </g>
}

// The fills that the style sheet refers to.
pub view Patterns() {
  <defs>
    <pattern id="fins" width="3" height="3" patternUnits="userSpaceOnUse">
      <rect width="3" height="3" fill="#28303f"/>
      <rect width="1.2" height="3" fill="#66738a"/>
    </pattern>
    <pattern id="flat-fins" width="3" height="3" patternUnits="userSpaceOnUse">
      <rect width="3" height="3" fill="#28303f"/>
      <rect width="3" height="1.2" fill="#66738a"/>
    </pattern>
    <pattern id="mesh" width="5" height="5" patternUnits="userSpaceOnUse">
      <circle cx="2.5" cy="2.5" r="1.3" fill="#080c13"/>
    </pattern>
    <pattern
      id="cut"
      width="4"
      height="4"
      patternUnits="userSpaceOnUse"
      patternTransform="rotate(45)"
    >
      <rect width="4" height="4" fill="#2b3648"/>
      <rect width="1" height="4" fill="#7c8ca6"/>
    </pattern>
    <pattern
      id="hatch"
      width="4"
      height="4"
      patternUnits="userSpaceOnUse"
      patternTransform="rotate(45)"
    >
      <rect width="4" height="4" fill="#12161f"/>
      <rect width="1.4" height="4" fill="#394256"/>
    </pattern>
    <pattern id="traces" width="48" height="48" patternUnits="userSpaceOnUse">
      <rect width="48" height="48" fill="#10382f"/>
      <path
        d="M0 8h14l8 8h26M0 12h12l8 8h28M30 48V36l6-6h8M34 48V38l4-4h6M6 26v12l6 6"
        fill="none"
        stroke="#174a3e"
        stroke-width=".8"
      />
    </pattern>
  </defs>
}
