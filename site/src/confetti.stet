// Confetti for a right answer. It falls once, by a CSS animation.
import random
import ./cast { Character }
import ./floor { Floor }

// `across` is a share of the room's width, and the times are in seconds.
data Scrap { across: F64, delay: F64, fall_time: F64, spin_degrees: Int, color_of: Character }

const scraps = scatter(70)

fn scatter(count: Size) -> List<Scrap> {
  var rng = random.new(1)
  List.filled_by(count, index => Scrap {
    across: rng.float(),
    delay: rng.float() * 0.9,
    fall_time: 1.8 + rng.float() * 1.2,
    spin_degrees: rng.between(-900, 900),
    color_of: Character.all[index % Character.all.size],
  })
}

pub view Confetti(floor: Floor) {
  <g class="confetti">
    for index, scrap in scraps key index {
      <rect
        x={scrap.across * floor.width}
        y="-24"
        width="14"
        height="8"
        fill={scrap.color_of.color}
        style.animation-delay="{scrap.delay}s"
        style.animation-duration="{scrap.fall_time}s"
        style.--spin="{scrap.spin_degrees}deg"
      />
    }
  </g>
}
