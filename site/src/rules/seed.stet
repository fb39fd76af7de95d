// The two kinds of seed, and what each needs before it will sprout.
import json { Json }
import ./climate { Weather, coldest, warmest }
import ./mountain { Ground, Light, Mountain }
import ./spot { Spot }

// A head bursts into `count` seeds, and each can try to sprout in this many `springs`.
pub table Kind | count: Int | least_food: Int | most_food: Int | springs: Int {
  light        | 24         | 1               | 4              | 5
  heavy        | 6          | 6               | 9              | 3
}

pub Kind is Json

// A seed that has come to rest. Its parent is the id of a plant, and `fell` is a year. Its hue is
// the color that its flower will have, in degrees.
pub data Seed { parent: Int, kind: Kind, food: Int, hue: Int, fell: Int, spot: Spot }

// The year of the last spring in which it can sprout. If it doesn't, that's when it dies.
pub fn Seed.last_spring(self) -> Int { @kind.last_spring(@fell) }
pub fn Kind.last_spring(self, fell: Int) -> Int { fell + @springs }

// What a spot offers in one year.
pub data Conditions { ground: Ground, light: Light, temperature: Int }

pub fn Conditions.new(mountain: Mountain, weather: Weather, spot: Spot) -> Conditions {
  Conditions {
    ground: mountain.ground(spot),
    light: mountain.light(spot),
    temperature: weather.temperature(spot),
  }
}

// Why a seed can't sprout somewhere. It lacks room where a grown plant already stands.
pub type Lack = land | soil | light | warmth | coolness | room

// Returns the first need that isn't met. A heavy seed's food makes up for poor soil and light.
pub fn Conditions.lack(self, kind: Kind) -> Lack? {
  claim (result is none) == meets_needs(self, kind)

  if @ground is :water | :beyond { return :land }
  if @ground == :scree or (@ground == :thin_soil and kind == :light) { return :soil }
  if @light == :deep_shade or (@light == :half_shade and kind == :light) { return :light }
  if @temperature < coldest { return :warmth }
  if @temperature > warmest { return :coolness }
  none
}

// The needs, as the page's guide gives them.
pub spec fn meets_needs(here: Conditions, kind: Kind) -> Bool {
  800 <= here.temperature <= 1000 and match kind {
    :light => here.ground == :deep_soil and here.light == :sun
    :heavy => here.ground is :deep_soil | :thin_soil and here.light is :sun | :half_shade
  }
}
