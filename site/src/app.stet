import ./choreography
import ./host
import ./room { Room }
import ./scene

const party = host.arrange(:embassy, 1)
const formations = choreography.plan(party, 4, 1)

view Page() {
  <main class="dark">
    <Room
      floor={:wide}
      occasion={:embassy}
      figures={scene.figures_at(party, formations, :wide, 1.5)}
      time={1.5}
      is_masked={false}
    />
  </main>
}
