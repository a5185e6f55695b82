// Finds paths on which guests who walk at the same time keep clear of each other, and of those who
// stand still. A player can't follow a masked guest who passes out of sight behind another.
import ./floor { Floor, Place }
import ./timing { eased }

// How far a walker tries to keep from everyone. A head is 46 across.
const elbow_room = 64.0

// In a squeeze, this much will do.
const enough_room = 58.0

// If none of the attempts at a plan leaves enough room, the roomiest is used.
const most_attempts = 20

// A walk is planned at this many moments, evenly spaced in time.
const step_count = 48

// The search tries lanes that run beside the straight line, which is the middle one.
const lane_width = 10.0
const middle_lane = 15
const lane_count = 2 * middle_lane + 1
const most_lanes_a_step = 2

// A guest who stands still has a walk that ends where it starts.
pub type Walk {
  pub readonly from: Place,
  pub readonly to: Place,
  // From -1 to 1. It puts her behind time or ahead of it, though she arrives with everyone else.
  hurry: F64 = 0.0,
  // How far she is to one side of the straight line at each step.
  asides: List<F64> = List.filled(step_count + 1, 0.0),
}

// `progress` goes from 0 to 1.
pub fn Walk.at(self, progress: F64) -> Place {
  steps = progress * F64(step_count)
  step = steps.floor().to_int_clamped(0, step_count - 1)
  aside = @asides[step] + (@asides[step + 1] - @asides[step]) * (steps - F64(step))
  share = eased(progress)
  @beside(@from.toward(@to, share + @hurry * share * (1.0 - share)), aside)
}

fn Walk.beside(self, place: Place, aside: F64) -> Place {
  if aside == 0.0 { return place }
  share = aside / @from.distance_to(@to)
  place.moved((@from.y - @to.y) * share, (@to.x - @from.x) * share)
}

// Where a guest is at each step.
type Track = List<Place>

fn Walk.track(self) -> Track {
  List.filled_by(step_count + 1, step => @at(F64(step) / F64(step_count)))
}

// The walkers choose their paths in turn. If that leaves one of them hemmed in, they start again
// and she goes first.
pub fn plan(starts: [Place], ends: [Place], floor: Floor) -> List<Walk> {
  straight = List.filled_by(starts.size, guest => Walk { from: starts[guest], to: ends[guest] })
  var order = List.filled_by(starts.size, guest => guest)
  var attempts = List<Attempt>()
  for _ in 0..most_attempts {
    attempt = plan_in_turn(straight, order, floor)
    if attempt.least_room >= enough_room { return attempt.walks }
    order = [attempt.hemmed_in] + order.filter(guest => guest != attempt.hemmed_in)
    attempts.push(attempt)
  }

  attempts.max_by(attempt => attempt.least_room)?.walks else panic("there was no attempt")
}

// `hemmed_in` is the walker who was left with the least room.
data Attempt { walks: List<Walk>, hemmed_in: Int, least_room: F64 }

fn plan_in_turn(straight: [Walk], order: [Int], floor: Floor) -> Attempt {
  var attempt = Attempt { walks: straight, hemmed_in: 0, least_room: elbow_room }
  var taken = straight.filter(walk => walk.from == walk.to).map(walk => walk.track())
  for guest in order {
    if straight[guest].from == straight[guest].to { continue }
    attempt.walks[guest] = way_through(straight[guest], taken, floor)
    track = attempt.walks[guest].track()
    room = room_on(track, taken)
    if room < attempt.least_room { (attempt.hemmed_in, attempt.least_room) = (guest, room) }
    taken.push(track)
  }

  attempt
}

// She only changes her pace if no path at the usual one leaves enough room.
fn way_through(straight: Walk, others: [Track], floor: Floor) -> Walk {
  var best = straight, most_room = room_on(straight.track(), others)
  if most_room >= elbow_room { return straight }
  for hurry in [0.0, 0.5, -0.5, 1.0, -1.0] {
    course = course_of(Walk { from: straight.from, to: straight.to, hurry }, others, floor)
    asides = course.smoothed(course.cheapest_lanes())
    walk = Walk { from: straight.from, to: straight.to, hurry, asides }
    room = room_on(walk.track(), others)
    if room > most_room { (best, most_room) = (walk, room) }
    if most_room >= enough_room { break }
  }

  best
}

// How close a guest comes to any of the others, if that's within her elbow room.
fn room_on(track: Track, others: [Track]) -> F64 {
  var room = elbow_room
  for other in others {
    for step, place in other {
      if (place.x - track[step].x).abs() < room { room = min(room, place.distance_to(track[step])) }
    }
  }

  room
}

fn crowding(one: Place, other: Place) -> F64 {
  (right, down) = (other.x - one.x, other.y - one.y)
  overlap = max(0.0, elbow_room - (right * right + down * down).sqrt())
  overlap * overlap
}

// What one walker has to find her way through. `hazards` has the guests that she could meet at each
// step.
data Course { floor: Floor, line: Track, sideways: Place, hazards: List<List<Place>> }

fn course_of(straight: Walk, others: [Track], floor: Floor) -> Course {
  line = straight.track()
  sideways = straight.beside(Place { x: 0.0, y: 0.0 }, 1.0)
  var hazards = List.filled(line.size, List<Place>())
  for track in others {
    for step, place in track {
      ahead = (place.x - line[step].x) * sideways.y - (place.y - line[step].y) * sideways.x
      if ahead.abs() < elbow_room { hazards[step].push(place) }
    }
  }

  Course { floor, line, sideways, hazards }
}

const impossible = 1e18

fn Course.cost(self, step: Int, aside: F64) -> F64 {
  place = @line[step].moved(@sideways.x * aside, @sideways.y * aside)
  if not @floor.has_room_at(place) { return impossible }
  @hazards[step].sum(other => crowding(place, other))
}

fn aside_of(lane: Int) -> F64 { F64(lane - middle_lane) * lane_width }

// The least crowded way from the middle lane back to it, with the least changing of lanes.
fn Course.cheapest_lanes(self) -> List<F64> {
  var costs = List.filled_by(lane_count, lane => if lane == middle_lane { 0.0 } else { impossible })
  var came_from = List<List<Int>>()
  for step in 1..=step_count {
    var next_costs = List.filled(lane_count, impossible)
    var sources = List.filled(lane_count, middle_lane)
    for lane in 0..lane_count {
      here = @cost(step, aside_of(lane))
      for change in -most_lanes_a_step..=most_lanes_a_step {
        source = lane + change
        if not (0 <= source < lane_count) { continue }
        cost = costs[source] + F64(change * change) + here
        if cost < next_costs[lane] { (next_costs[lane], sources[lane]) = (cost, source) }
      }
    }

    costs = next_costs
    came_from.push(sources)
  }

  var lanes: List<Int> = [middle_lane]
  for index, sources in came_from.reversed() { lanes.push(sources[lanes[index]]) }
  lanes.reversed().map(aside_of)
}

// Rounds off the changes of lane, wherever that takes her no closer to anyone.
fn Course.smoothed(self, take rough: List<F64>) -> List<F64> {
  var asides = rough
  for _ in 0..20 {
    for step in 1..step_count {
      between = (asides[step - 1] + asides[step + 1]) / 2.0
      if @cost(step, between) <= @cost(step, asides[step]) { asides[step] = between }
    }
  }

  asides
}
