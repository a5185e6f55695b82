// Draws the party as it is at one moment.
import ./ballroom { Ballroom }
import ./cast { name_of }
import ./floor { Floor }
import ./marks { Badge, Spotlight, translation }
import ./occasions { Occasion }
import ./person { Person }
import ./scene { Figure }

pub view Room(floor: Floor, occasion: Occasion, figures: [Figure], time: F64, is_masked: Bool) {
  <svg
    class="room {floor.name}"
    viewBox="0 0 {floor.width} {floor.height}"
    role="img"
    aria-label="A ballroom with {figures.size} guests"
  >
    <Ballroom floor={floor} occasion={occasion}/>
    for figure in figures {
      if figure.pose == :speaking { <Spotlight speaker={figure}/> }
    }
    // Those at the back are drawn first.
    for figure in figures.sorted_by(figure => figure.at.y) {
      <g class="guest {figure.pose.name}" transform={translation(figure.at)}>
        <Person figure={figure} is_masked={is_masked} time={time}/>
        if not is_masked { <text class="name" y="27">{name_of(figure.guest)}</text> }
      </g>
    }
    // The badges go over everyone, so that no guest can hide one.
    for figure in figures { <Badge figure={figure}/> }
  </svg>
}
