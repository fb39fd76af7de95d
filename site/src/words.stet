// The sentences and figures that the page shows.
import ./rules/flight { Tilt }
import ./rules/forecast { Prospect }
import ./rules/lineage { Family }
import ./rules/meadow { Meadow }
import ./rules/outcomes { Outcome }
import ./rules/plant { Plant }
import ./rules/mountain { Ground, Light }
import ./rules/seed { Conditions, Kind, Lack }
import ./rules/spot { Point }
import ./rules/spring { Fate }
import ./rules/verdicts { Verdict }
import ./rules/wait { Wait }

pub fn degrees(hundredths: Int) -> Text { "{(F64(hundredths) / 100.0).to_fixed(2)} °C" }

pub fn meters(height: Int) -> Text { "{height.with_commas()} m" }

pub fn tilt(angle: Tilt) -> Text {
  match angle {
    0 => "straight uphill"
    180 | -180 => "straight downhill"
    1..=179 => "{angle}° right"
    else => "{-angle}° left"
  }
}

pub fn wind(velocity: Point) -> Text {
  ways = [
    "uphill", "up and right", "to the right", "down and right",
    "downhill", "down and left", "to the left", "up and left",
  ]
  eighth = (velocity.bearing() / 45.0).round().to_int_clamped().floor_mod(8)
  "{velocity.length().to_fixed(0)} m/s {ways[eighth]}"
}

pub table strength(kind: Kind) -> Str {
  :light => "Fly far on the wind. Need deep soil and sun."
  :heavy => "Fall short. Can take thin soil and half shade."
}

table ground_name(ground: Ground) -> Str {
  :deep_soil => "Deep soil"
  :thin_soil => "Thin soil"
  :scree     => "Bare rock"
  :water     => "Water"
  :beyond    => "Thin air"
}

table light_name(light: Light) -> Str {
  :sun        => "sun"
  :half_shade => "half shade"
  :deep_shade => "deep shade"
}

pub fn conditions(here: Conditions) -> Text {
  "{ground_name(here.ground)}, {light_name(here.light)}, {degrees(here.temperature)}"
}

table reason(lack: Lack) -> Str {
  :land     => "no dry land"
  :soil     => "poor soil"
  :light    => "shade"
  :warmth   => "too cold"
  :coolness => "too warm"
  :room     => "no room"
}

// Tells of a seed that stopped at the middle of the ring in this year's autumn.
pub fn outlook(prospect: Prospect, this_year: Int) -> Text {
  match prospect {
    :chance(year) if year == this_year + 1 => "A seed would sprout next spring."
    :chance(year) => "A seed would have its chance in year {year}."
    :no_chance(:land) => "A seed would be lost, off dry land."
    :no_chance(lack) => "A seed would have no chance: {reason(lack)}."
  }
}

// Tells of a sleeper in this year's autumn.
pub fn chance(prospect: Prospect, this_year: Int) -> Text {
  match prospect {
    :chance(year) if year == this_year + 1 => "Its chance is next spring, in year {year}."
    :chance(year) => "Its chance is in year {year}."
    :no_chance(lack) => "It has no chance: {reason(lack)}."
  }
}

pub table verdict(foretold: Verdict) -> Str {
  :will_bloom          => "It will bloom."
  :may_bloom           => "It may bloom, if no new seed beats it."
  :will_be_crowded_out => "It will be crowded out."
}

pub fn waiting(wait: Wait) -> Text {
  match wait {
    :next_bloom(year, flowers) => "Nothing is in flower. Next, {flowers.with_noun("flower", "flowers")} will bloom in year {year}."
    :last_seed_dies(year) =>
      "Nothing is in flower, and no flower will bloom again. The last seed dies in year {year}."
  }
}

pub fn counted(prospect: Prospect, count: Int) -> Text {
  match prospect {
    :chance(year) => "{count} in year {year}"
    :no_chance(lack) => "{count} {reason(lack)}"
  }
}

// Goes beside the count of those whose chance is next spring.
pub fn counted_verdicts(rows: [(Verdict, Int)]) -> Text {
  "({rows.map(((foretold, count)) => "{count} {verdict_phrase(foretold)}").join(", ")})"
}

table verdict_phrase(foretold: Verdict) -> Str {
  :will_bloom          => "will bloom"
  :may_bloom           => "may bloom"
  :will_be_crowded_out => "will be crowded out"
}

// Tells what became of the aimed head's seeds.
pub fn throw_report(outcomes: [Outcome]) -> Text {
  parts = Outcome.all.filter_map(outcome => {
    count = outcomes.count(other => other == outcome)
    if count == 0 { none } else { some("{count} {fared(outcome, count)}") }
  })

  "Of your {outcomes.size} seeds: {parts.join(", ")}."
}

table fared(outcome: Outcome, count: Int) -> Str {
  :bloomed            | _ => "bloomed"
  :crowded_out        | _ => "got crowded out"
  :asleep_with_chance | 1 => "sleeps with a chance"
  :asleep_with_chance | _ => "sleep with a chance"
  :asleep_with_none   | 1 => "sleeps with no chance"
  :asleep_with_none   | _ => "sleep with no chance"
  :lost               | 1 => "was lost"
  :lost               | _ => "were lost"
}

// Tells what became of the seeds last spring.
pub fn report(fates: [Fate]) -> Text {
  counts = [
    (fates.count(fate => fate == :blooms), "bloomed"),
    (fates.count(fate => fate == :crowded_out), "got crowded out"),
    (fates.count(fate => fate is :sleeps(_)), "slept"),
    (fates.count(fate => fate is :dies(_)), "died"),
  ]
  parts = counts.filter(((count, _)) => count > 0).map(((count, verb)) => "{count} {verb}")
  tally = "Of {fates.size.with_noun("seed", "seeds")} last spring: {parts.join(", ")}."
  lacks = fates.filter_map(fate => match fate {
    :sleeps(lack) | :dies(lack) => some(lack)
    else => none
  })

  commonest = lacks.max_by(lack => lacks.count(other => other == lack)) else return tally
  "{tally} The main bar to sprouting was {trouble(commonest)}."
}

table trouble(lack: Lack) -> Str {
  :land     => "a lack of dry land"
  :soil     => "poor soil"
  :light    => "shade"
  :warmth   => "the cold"
  :coolness => "the heat"
  :room     => "a lack of room"
}

pub fn headline(meadow: Meadow) -> Str {
  if not meadow.has_living_seed() { return "The last seed has died" }
  if meadow.arrival() is none { "The walk so far" } else { "The meadow has reached the summit" }
}

pub fn story(meadow: Meadow) -> Text {
  if meadow.plants.size == 1 { return "Only the first flower has bloomed." }
  family = Family(meadow, meadow.year)
  who = family.flowers.size.with_noun("flower traces", "flowers trace")
  tally = "{who} back to the first, out of {meadow.plants.size.with_commas()} that have bloomed."
  if family.year == meadow.year {
    tally
  } else {
    "The meadow last flowered in year {family.year}. From that year, {tally}"
  }
}

// Tells how a plant's seed came to be where it is.
pub fn origin(meadow: Meadow, plant: Plant) -> Text {
  seed = plant.seed else return "The first flower"
  distance = seed.spot.point().distance(meadow.plants[seed.parent].spot().point())
  journey = "A {seed.kind.name} seed went {distance.to_fixed(0)} m"
  years_asleep = plant.first_year - seed.fell - 1
  if years_asleep == 0 {
    journey
  } else {
    "{journey}, and slept {years_asleep.with_noun("year", "years")}"
  }
}
