// The mountain, with its soil, trees, stones and tarn. Its number settles all of them.
import random
import ./noise { Noise }
import ./spot { Point, Spot, bulge }

pub const peak = 1200.0
pub const valley_floor = -60.0
pub const half_width = 940.0

// Where the first flower stands.
pub const home = Spot { x: 0, y: 100 }

// The least richness that makes each kind of soil.
pub const thin_soil = 0.26
pub const deep_soil = 0.46

// A tree casts deep shade as far as its radius, and half shade this many times as far.
pub const half_shade_reach = 1.9

pub type MountainNumber = Int where 1 <= it <= 9999, "Choose a number from 1 to 9999."

// `beyond` is off the mountain altogether.
pub type Ground = deep_soil | thin_soil | scree | water | beyond
pub type Light = sun | half_shade | deep_shade

pub data Circle { center: Point, radius: F64 }

pub fn Circle.covers(self, point: Point, scale: F64 = 1.0) -> Bool {
  @center.distance(point) < @radius * scale
}

pub type Mountain {
  pub readonly number: MountainNumber,
  pub readonly trees: List<Circle> = [],
  pub readonly stones: List<Circle> = [],
  pub readonly tarn: List<Circle> = [],
  lumps: Noise,
}
  // There's a way out between any two stones, so they don't make a pen for a seed.
  claim every later in 0..@stones.size {
    every earlier in 0..later { leave_a_gap(@stones[earlier], @stones[later]) }
  }

spec fn leave_a_gap(one: Circle, other: Circle) -> Bool {
  one.center.distance(other.center) > one.radius + other.radius + 8.0
}

pub fn Mountain.new(number: MountainNumber) -> Mountain {
  var dice = random.new(number)
  var mountain = Mountain { number, lumps: Noise(edit dice) }
  mountain.fill_tarn(edit dice)
  mountain.grow_forest(edit dice)
  mountain.strew_stones(edit dice)
  mountain
}

// The y at which the mountain meets the sky.
pub fn Mountain.skyline(self, x: F64) -> F64 {
  crags = 90.0 * (@lumps.at(x / 85.0, 20.0) - 0.5) + 22.0 * (@lumps.at(x / 19.0, 24.0) - 0.5)
  peak - 1.56 * (x.hypot(130.0) - 130.0) + crags * min(x.abs() / 260.0, 1.0)
}

pub fn Mountain.richness(self, point: Point) -> F64 {
  broad = @lumps.at(point.x / 130.0, point.y / 85.0)
  fine = @lumps.at(point.x / 41.0 + 9.0, point.y / 29.0)
  scree_belts = 0.16 * belt(point, 560.0, 90.0) + 0.34 * belt(point, 810.0, 130.0)
  pastures = 0.5 * belt(point, 70.0, 200.0) + 0.3 * belt(point, 1090.0, 110.0)
  0.72 * broad + 0.28 * fine - scree_belts + pastures
}

// Returns 1 at this height, falling away to 0 at `reach` meters above or below it.
fn belt(point: Point, height: F64, reach: F64) -> F64 {
  away = (point.y - point.x * point.x / F64(bulge) - height) / reach
  max(1.0 - away * away, 0.0)
}

pub fn Mountain.ground(self, spot: Spot) -> Ground {
  point = spot.point()
  if point.y > @skyline(point.x) or point.y < valley_floor { return :beyond }
  if @tarn.any(pool => pool.covers(point)) { return :water }
  richness = @richness(point)
  if richness < thin_soil or @stones.any(stone => stone.covers(point)) { return :scree }
  if richness < deep_soil { :thin_soil } else { :deep_soil }
}

pub fn Mountain.light(self, spot: Spot) -> Light {
  point = spot.point()
  if @trees.any(tree => tree.covers(point)) { return :deep_shade }
  if @trees.any(tree => tree.covers(point, scale: half_shade_reach)) { :half_shade } else { :sun }
}

fn Mountain.fill_tarn(edit self, edit dice: random.Rng) {
  middle = Point(F64(dice.between(-200, 200)), F64(dice.between(600, 660)))
  for step in -6..=6 {
    center = middle.plus(Point(F64(step) * 11.0, 26.0 * @lumps.at(F64(step) / 5.0, 28.0)))
    @tarn.push(Circle { center, radius: 38.0 - F64(step * step) * 0.4 })
  }
}

// The forest is a belt with clearings in it, and a few strays stand above and below.
fn Mountain.grow_forest(edit self, edit dice: random.Rng) {
  for _ in 0..2600 {
    tree = Circle { center: anywhere(edit dice), radius: F64(dice.between(13, 20)) }
    is_clearing = @lumps.at(tree.center.x / 75.0, tree.center.y / 260.0 + 15.0) < 0.36
    in_belt = if is_clearing { 0.0 } else { belt(tree.center, 350.0, 85.0) }
    chance = in_belt + 0.025 * belt(tree.center, 250.0, 450.0)
    if dice.chance(min(chance, 1.0)) and @has_room_for(tree, gap: -6.0) { @trees.push(tree) }
  }
}

fn Mountain.strew_stones(edit self, edit dice: random.Rng) {
  for _ in 0..1500 {
    stone = Circle { center: anywhere(edit dice), radius: 7.0 + 14.0 * dice.float() * dice.float() }
    chance = 0.09 + 0.6 * belt(stone.center, 550.0, 90.0) + 0.3 * belt(stone.center, 850.0, 150.0)
    if dice.chance(chance) { @place_stone(stone) }
  }
}

fn Mountain.place_stone(edit self, stone: Circle) {
  if @has_room_for(stone, gap: 8.0) { @stones.push(stone) }
}

fn anywhere(edit dice: random.Rng) -> Point {
  Point((2.0 * dice.float() - 1.0) * half_width, dice.float() * peak)
}

fn Mountain.has_room_for(self, thing: Circle, gap: F64) -> Bool {
  thing.center.y + 2.5 * thing.radius < @skyline(thing.center.x)
    and thing.center.distance(home.point()) > 70.0
    and is_clear_of(@tarn, thing, 8.0)
    and is_clear_of(@trees, thing, gap)
    and is_clear_of(@stones, thing, gap)
}

fn is_clear_of(others: [Circle], thing: Circle, gap: F64) -> Bool {
  others.all(other => other.center.distance(thing.center) > other.radius + thing.radius + gap)
}
