// The dance floor, which has twelve spots to stand on. On a phone it's turned on its side.

pub data Place { x: F64, y: F64 }

pub fn Place.toward(self, other: Place, share: F64) -> Place {
  Place { x: @x + (other.x - @x) * share, y: @y + (other.y - @y) * share }
}

pub fn Place.moved(self, right: F64, down: F64) -> Place { Place { x: @x + right, y: @y + down } }

pub fn Place.distance_to(self, other: Place) -> F64 { (other.x - @x).hypot(other.y - @y) }

// `along` counts down the long side of the floor, and `across` down the short one.
pub data Spot { along: Int, across: Int }

const spots: List<Spot> = List.filled_by(12, index => Spot { along: index % 4, across: index / 4 })

// A small party keeps to the middle of the floor, with two spots to spare.
pub fn spots_for(guest_count: Size) -> List<Spot> {
  from_middle = spots.sorted_by(spot => (spot.along is 0 | 3, spot.across != 1))
  from_middle[..min(guest_count + 2, spots.size)]
}

pub fn Spot.steps_to(self, other: Spot) -> Int {
  (other.along - @along).abs() + (other.across - @across).abs()
}

// A badge or a tag reaches this far above a guest's feet, and her name this far below them. The
// rows leave room for both, so that no mark covers a name in the row behind.
const mark_reach = 170.0
const name_reach = 38.0
const row_spacing = mark_reach + name_reach

// `back_row` is where the feet of the furthest guests go.
pub table Floor | width: F64 | height: F64 | wall_height: F64 | back_row: F64 {
  wide          | 1100.0     | 760.0       | 200.0            | 300.0
  tall          | 680.0      | 928.0       | 190.0            | 262.0
}

// How many times as wide as it's high the floor is drawn.
pub fn Floor.shape(self) -> F64 { @width / @height }

// The strip of wall that's above every badge.
pub fn Floor.headroom(self) -> F64 { @back_row - mark_reach }

// Where a guest's feet go. Every other row is shifted, so that the guests don't stand in files.
pub fn Floor.place_of(self, spot: Spot) -> Place {
  match self {
    :wide => Place {
      x: 125.0 + 243.0 * F64(spot.along) + 121.0 * F64(spot.across % 2),
      y: @back_row + row_spacing * F64(spot.across),
    }
    :tall => Place {
      x: 108.0 + 222.0 * F64(spot.across) + 20.0 * F64(spot.along % 2),
      y: @back_row + row_spacing * F64(spot.along),
    }
  }
}

// Whether a guest with her feet here is clear of the back wall, and all in the picture.
pub fn Floor.has_room_at(self, feet: Place) -> Bool {
  35.0 <= feet.x <= @width - 35.0 and @wall_height + 15.0 <= feet.y <= @height - 10.0
}
