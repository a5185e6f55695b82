// What the page may show of a point at a masked party, so that it never tells the player who is
// behind a mask, and never follows one for her.
import ./points { Way }

// The masks come off when the music stops.
pub type Masks = not_worn | on | off

// The reminder can give a guest's name, and put her on a plate in the room. A point's ring marks
// where she stood.
pub data Allowed { name: Bool, plate: Bool, ring: Bool }

pub table allowed(masks: Masks, way: Way) -> Allowed {
  :not_worn | _         => Allowed { name: true, plate: true, ring: true }
  :on       | :by_name  => Allowed { name: true, plate: false, ring: false }
  :on       | :by_place => Allowed { name: false, plate: false, ring: true }
  :off      | :by_name  => Allowed { name: true, plate: true, ring: false }
  :off      | :by_place => Allowed { name: false, plate: false, ring: false }
}
