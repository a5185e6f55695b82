// Draws the empty ballroom. Its colors come from ballroom.css, and change with the occasion.
import ./floor { Floor }
import ./occasions { Occasion }

const window_spacing = 220.0
const tile_rows = 8

pub view Ballroom(floor: Floor, occasion: Occasion) {
  middle = floor.width / 2.0

  <g class="ballroom {occasion.name}">
    <defs>
      <linearGradient id="sky" x2="0" y2="1">
        <stop class="sky-top"/>
        <stop class="sky-bottom" offset="1"/>
      </linearGradient>
      <radialGradient id="gloom" cy="0.55" r="0.75">
        <stop offset="0.45" stop-color="#12081c" stop-opacity="0"/>
        <stop offset="1" stop-color="#12081c" stop-opacity="0.55"/>
      </radialGradient>
    </defs>
    <rect class="floor" width={floor.width} height={floor.height}/>
    <path class="tiles" d={checkerboard(floor)}/>
    <Inlay floor={floor}/>
    <rect class="wall" width={floor.width} height={floor.wall_height}/>
    <rect class="skirting" y={floor.wall_height - 34.0} width={floor.width} height="34"/>
    <path
      class="gilding"
      d="M0 {floor.wall_height - 34.0}H{floor.width}M0 {floor.wall_height}H{floor.width}"
    />
    for place in -2..=2 {
      <g transform="translate({middle + F64(place) * window_spacing} {floor.wall_height - 44.0})">
        <ArchedWindow has_moon={place == 1}/>
        if place < 2 { <Sconce/> }
      </g>
    }
    <rect width={floor.width} height={floor.height} fill="url(#gloom)"/>
  </g>
}

// Two rings that mark out the middle of the floor.
view Inlay(floor: Floor) {
  depth = floor.height - floor.wall_height

  for size in [40, 43] {
    share = F64(size) / 100.0
    <ellipse
      class="inlay"
      cx={floor.width / 2.0}
      cy={floor.wall_height + depth * 0.52}
      rx={floor.width * share}
      ry={depth * share}
    />
  }
}

view ArchedWindow(has_moon: Bool) {
  <path d="M-44 0V-84A44 44 0 0 1 44-84V0Z" fill="url(#sky)"/>
  if has_moon { <circle class="moon" cx="14" cy="-98" r="12"/> }
  <path class="stars" d="M-20-98h0M-12-58h0M20-62h0M10-108h0M-27-70h0"/>
  <path class="trees" d="M-44 0V-20Q-32-38-18-22Q-6-32 4-18Q24-42 44-20V0Z"/>
  <path class="gilding" d="M-44 0V-84A44 44 0 0 1 44-84V0ZM0 0V-128M-44-42H44M-44-84H44"/>
  <path
    class="curtain"
    d="M-62-138H-12Q-20-80-49-52Q-40-24-42 10H-62ZM62-138H12Q20-80 49-52Q40-24 42 10H62Z"
  />
  <path class="gilding" d="M-68-138H68M-62-50L-48-53M62-50L48-53"/>
}

// A pair of candles, on the wall between two windows.
view Sconce() {
  <g transform="translate({window_spacing / 2.0} -70)">
    <circle class="candlelight" cy="-18" r="34"/>
    <circle class="candlelight" cy="-18" r="24"/>
    <path class="gilding" d="M-11-4Q-11 10 0 10Q11 10 11-4M0 2V22"/>
    <path d="M-11-4V-17M11-4V-17" stroke="#fff4dc" stroke-width="4"/>
    <path d="M-11-29q6 9 0 10q-6-1 0-10M11-29q6 9 0 10q-6-1 0-10" fill="#ffd873"/>
  </g>
}

// The outline of every other tile, in perspective.
fn checkerboard(floor: Floor) -> Text {
  var outline = ""
  for row in 0..tile_rows {
    for column in -8..8 {
      if (row + column) % 2 != 0 { continue }
      corners = [(column, row), (column + 1, row), (column + 1, row + 1), (column, row + 1)]
      outline.add("M" + corners.map(((x, y)) => tile_corner(floor, x, y)).join("L") + "Z")
    }
  }

  outline
}

fn tile_corner(floor: Floor, column: Int, row: Int) -> Text {
  share = F64(row) / F64(tile_rows)
  nearness = share * (0.6 + 0.4 * share)
  x = floor.width / 2.0 + F64(column) * (80.0 + 60.0 * nearness)
  y = floor.wall_height + (floor.height - floor.wall_height) * nearness
  "{x.to_fixed(1)} {y.to_fixed(1)}"
}
