// What the player gets for a point, whoever has the secret: a ring on the floor, and a word for a
// screen reader.
import ./floor { Place }
import ./masks { Masks, allowed }
import ./points { Way }

const receipt_time = 700ms

// Each has a new number, so that it's drawn and announced afresh.
pub data Receipt { number: Int, way: Way, feet: Place }

pub var latest: Receipt? = none

pub fn Receipt.has_ring(self, masks: Masks) -> Bool { allowed(masks, @way).ring }

// This goes by the wall's clock and not the party's, so that it ends in a pause too.
pub action give(way: Way, feet: Place) {
  restart if running

  @latest = Receipt { number: (@latest?.number else 0) + 1, way, feet }
  await sleep(receipt_time)
  clear()
}

pub fn clear() { @latest = none }
