import ../rules/flight { Tilt }
import ../rules/mountain { MountainNumber }
import ../rules/players { Uphill }

type Width = Int where 320 <= it <= 1400
type Height = Int where 295 <= it <= 1100
type Years = Int where 1 <= it <= 20

// How much larger the controls are than with a mouse, as touch or a larger font makes them.
type Growth = Int where 0 <= it <= 20

fn box(left: F64, top: F64, width: F64, height: F64) -> Area {
  Area { left, top, right: left + width, bottom: top + height }
}

// The badge and the two buttons, as they are on an upright slope or a low one.
fn reading_frames(width: F64, height: F64, growth: F64) -> List<Frame> {
  (tall, wide, low_width) = (40.0 + growth, 130.0 + 2.0 * growth, 667.0 + (width - 320.0) / 20.0)
  [
    (width, height, box(8.0, 8.0, 265.0, 44.0)),
    (low_width, 195.0, box(low_width - 273.0, 131.0, 265.0, 44.0)),
  ].map(((across, down, badge)) => {
    buttons = [
      box(across - 98.0, 8.0, 90.0, tall),
      box(across - 8.0 - wide, 6.0 + tall, wide, tall),
    ]
    Frame { width: across, height: down, covers: buttons + [badge] }
  })
}

fn is_clear(mark: Area, frame: Frame) -> Bool {
  is_apart = frame.covers.all(cover => {
    mark.right <= cover.left
      or cover.right <= mark.left
      or mark.bottom <= cover.top
      or cover.bottom <= mark.top
  })

  is_apart
    and 0.0 <= mark.left
    and mark.right <= frame.width
    and 0.0 <= mark.top
    and mark.bottom <= frame.height
}

test "whatever the game, the window and the buttons' size, reading hides nothing" (
  number: MountainNumber,
  tilt: Tilt,
  years: Years,
  width: Width,
  height: Height,
  growth: Growth,
) {
  set_time_limit(180s)
  meadow = players.wander(number, tilt, years).replay().meadow
  spring = meadow.weather(meadow.year + 1)
  for frame in reading_frames(F64(width), F64(height), F64(growth)) {
    camera = for_reading(frame, meadow)
    ring = 23.0 * max(camera.scale, 1.3)
    for seed in meadow.sleeping {
      expect is_clear(Area.around(camera.to_screen(seed.spot.point()), ring, ring), frame)
    }

    labels = reading_labels(camera, F64(spring.heat_line()))
    expect labels.size >= 2 and labels.all(label => is_clear(label.area(), frame))
  }
}

test "whatever the game, the window and the buttons' size, the whole map hides nothing" (
  number: MountainNumber,
  tilt: Tilt,
  years: Years,
  width: Width,
  height: Height,
  growth: Growth,
) {
  set_time_limit(180s)
  sites = players.wander(number, tilt, years).replay().meadow.sites()
  for (across, down) in [(F64(width), F64(height)), (F64(width + 347), 195.0)] {
    wide = 145.0 + 2.0 * F64(growth)
    close = box(across - 8.0 - wide, 8.0, wide, 40.0 + F64(growth))
    zoom = box(across - 116.0, down - 44.0, 112.0, 40.0)
    frame = Frame { width: across, height: down, covers: [close, zoom] }
    camera = for_map(frame, sites)
    blossom = 27.6 * camera.scale.sqrt()
    for site in sites {
      expect is_clear(Area.around(camera.to_screen(site), blossom, blossom), frame)
    }

    expect is_clear(family_map.label(camera).area(), frame)
  }
}

test "the reading view moves only if something is in the way, and then no more than it must" {
  meadow = Uphill { mountain: 32, year: 16 }.meadow()
  points = meadow.extent() + meadow.sleeping.map(seed => seed.spot.point())
  for (width, height, least) in [(940.0, 800.0, 1.0), (360.0, 333.0, 0.6)] {
    frame = Frame { width, height, covers: [box(width - 160.0, 0.0, 160.0, 110.0)] }
    (usual, camera) = (frame.close_up(points, meadow.weather(17)), for_reading(frame, meadow))
    expect (camera == usual) == (least == 1.0) and camera.scale >= least * usual.scale
  }
}
