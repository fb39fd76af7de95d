// The views in which a player has to see, and be able to tap, every one of something.
import ../rules/meadow { Meadow }
import ../rules/spot { Point }
import ./area { Area }
import ./brush { Label }
import ./camera { Bounds, Camera, Frame }
import ./family_map
import ./looks
import ./zones

// Shows every sleeper as well as the flowers, with room for the ring and the labels.
pub fn for_reading(frame: Frame, meadow: Meadow) -> Camera {
  points = meadow.extent() + meadow.sleeping.map(seed => seed.spot.point())
  spring = meadow.weather(meadow.year + 1)
  (usual, heat_line) = (frame.close_up(points, spring), F64(spring.heat_line()))
  bounds = Bounds(points)

  has_summit = makes_room_for_summit(usual, heat_line)
  uncovered(
    usual,
    (needed, room) => away_from_labels(needed, room, frame),
    camera => {
      var labels = zones.line_labels(camera, heat_line)
      if has_summit { labels.push(zones.summit_label(camera, heat_line)) }
      seeds = camera.area_of(bounds).grown(looks.ring_reach(camera.scale))
      labels.map(label => label.area()) + [seeds]
    },
  )
}

// For most of the climb the summit is far out of view, and it can stay there. So the reading view
// makes room for its label only if the usual view has some of that already.
fn makes_room_for_summit(usual: Camera, heat_line: F64) -> Bool {
  usual.frame.area().overlaps(zones.summit_label(usual, heat_line).area())
}

// A view that made no room for the summit's label may still bring it to an edge, or under a button.
// So while seeds are read, it's left out unless all of it can be seen.
pub fn reading_labels(camera: Camera, heat_line: F64) -> List<Label> {
  var labels = zones.line_labels(camera, heat_line)
  summit = zones.summit_label(camera, heat_line)
  if camera.frame.shows([summit.area()]) { labels.push(summit) }
  labels
}

// The labels keep to the left of the screen and are drawn over the seeds, so a view that has to
// move goes a little to the right, and to the left only to stay on the screen.
fn away_from_labels(needed: Area, room: Area, frame: Frame) -> F64 {
  min((room.right - needed.right).clamp(0.0, 60.0), frame.width - needed.right)
}

// Shows the whole mountain, with room for a blossom at each of these sites, and for the label.
pub fn for_map(frame: Frame, sites: [Point]) -> Camera {
  bounds = Bounds(sites)
  uncovered(
    frame.whole_mountain(sites),
    (needed, room) => needed.slide_into(room).x,
    camera => {
      plants = camera.area_of(bounds).grown(family_map.blossom_reach(camera.scale))
      [plants, family_map.label(camera).area()]
    },
  )
}

// Each try keeps this share of the last one's scale, so a view ends up within about 3% of the
// closest that would do. Finer steps would cost time, since the search runs in every frame.
const pull_back = 0.97

// By the last try the land is under a tenth of its usual size, and too small to be worth showing.
const most_tries = 80

// The usual view, if the frame shows all of its marks. Otherwise it's pulled back until they fit
// in a room, and slid into the widest that will do. Marks don't shrink as the land does, so this
// has to try one scale after another. `sideways` says how many pixels to slide to the right.
fn uncovered(
  usual: Camera,
  sideways: fn(Area, Area) -> F64,
  marks: fn(Camera) -> List<Area>,
) -> Camera {
  frame = usual.frame
  if frame.shows(marks(usual)) { return usual }
  rooms = frame.rooms().sorted_by(room => room.left - room.right)
  for step in 0..most_tries {
    wider = Camera { ..usual, scale: usual.scale * pull_back.pow(F64(step)) }
    needed = space_for(marks(wider))
    for room in rooms {
      // A label rises and falls with its curved line, so the slide across has to come first.
      across = wider.slid(Point(sideways(needed, room), 0.0))
      camera = across.slid(Point(0.0, space_for(marks(across)).slide_into(room).y))
      if frame.shows(marks(camera)) { return camera }
    }
  }

  // Only a window that's much smaller than a phone's has no room at all.
  usual
}

// The spare pixel keeps rounding from leaving a mark just over an edge.
fn space_for(marks: [Area]) -> Area {
  (area.around_all(marks) else panic("a view has at least one mark")).grown(1.0)
}
