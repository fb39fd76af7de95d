// The warming, and each year's weather. Temperatures are in hundredths of a degree Celsius, and
// the air is one hundredth cooler for each meter of height.
import random
import ./spot { Point, Spot }

// A seed sprouts only between these temperatures, and a plant dies above the second.
pub const coldest = 800
pub const warmest = 1000

pub const last_warming_year = 20

// The meadow has arrived once a flower blooms this high.
pub const summit_height = 1060

// How much warmer than the trend one year can be, or how much cooler.
type Swing = Int where -20 <= it <= 20

// The wind is the autumn's, in meters a second.
pub data Weather { year: Int, swing: Swing, wind: Point }

// The weather is settled by the mountain's number, so a later year's can be forecast.
pub fn Weather.new(mountain_number: Int, year: Int) -> Weather {
  var dice = random.stream(mountain_number, 2 * year)
  side = if dice.chance(0.5) { 1.0 } else { -1.0 }
  bearing = side * F64(dice.between(35, 150))
  wind = Point.toward(bearing, F64(dice.between(1, 5 + min(year, 16) / 4)))
  Weather { year, swing: if year <= 1 { 0 } else { dice.below(41) - 20 }, wind }
}

// The warming speeds up, year after year, until it stops.
fn trend(year: Int) -> Int {
  years = year.clamp(1, last_warming_year) - 1
  30 * years + years * years
}

// How much warmer this year is than the first.
pub fn Weather.warming(self) -> Int { trend(@year) + @swing }

pub fn Weather.temperature(self, spot: Spot) -> Int { warmest + @warming() - spot.height() }

// It's too warm below this height.
pub fn Weather.heat_line(self) -> Int { @warming() }

// It's too cold above this height.
pub fn Weather.frost_line(self) -> Int { @warming() + warmest - coldest }

pub proof fn the_lines_tell_the_truth(weather: Weather, spot: Spot) {
  claim (weather.temperature(spot) > warmest) == (spot.height() < weather.heat_line())
  claim (weather.temperature(spot) < coldest) == (spot.height() > weather.frost_line())
}

pub proof fn the_summit_never_gets_too_warm(weather: Weather, spot: Spot) {
  claim if spot.height() >= summit_height { weather.temperature(spot) <= warmest }
}
