// The views in which a player has to see, and be able to tap, every one of something.
import ../rules/meadow { Meadow }
import ./camera { Camera, Frame }

// Shows every sleeper as well as the flowers.
pub fn for_reading(frame: Frame, meadow: Meadow) -> Camera {
  points = meadow.extent() + meadow.sleeping.map(seed => seed.spot.point())
  frame.close_up(points, meadow.weather(meadow.year + 1))
}
