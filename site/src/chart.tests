import ./blame
import ./host
import ./occasions { Occasion }
import ./trails { keepers_on, trail }

test "every whisper has an arrow, no two arrows touch, and a trail ends at its answer" (
  occasion: Occasion,
  seed: u32,
  guest: Guest,
  has_point: Bool,
) {
  party = host.arrange(occasion, seed)
  answer = guest % party.guest_count
  expect keepers_on(trail(party, [])) == party.chain()
  slips = blame.explain(party, answer) else return
  legs = trail(party, slips)
  expect keepers_on(legs).last() == answer
  for round, leg in legs {
    band = band_of(party, round, slips, has_point)
    expect Set.of(band.arrows.map(arrow => arrow.whisper)) == Set.of(party.rounds[round].whispers)
    expect outline_of(leg, band, party).ends_with("V{band.height}")
    var covered = Set<(Text, Int)>()
    for arrow in band.arrows {
      (from, to) = (arrow.whisper.speaker, arrow.whisper.listener)
      for column in min(from, to)..=max(from, to) { expect covered.add(("{arrow.y}", column)) }
    }
  }
}
