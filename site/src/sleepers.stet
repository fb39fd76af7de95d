// What the notebook says of the sleeping seeds.
import ./game
import ./picker { Picker }
import ./reading
import ./rules/tally
import ./words

pub view SleeperCounts() {
  live rows = tally.of_prospects(game.prospects)

  if not @rows.is_empty() {
    <dl class="counts" aria-label="The sleeping seeds">
      for (title, has_chance) in [("Asleep with a chance", true), ("Asleep with none", false)]
          key title {
        group = @rows.filter(row => (row.0 is :chance(_)) == has_chance)
        if group.is_empty() { continue }
        <div class.hopeful={has_chance}>
          <dt>{title}</dt>
          for i, (prospect, count) in group key i {
            <dd>{words.counted(prospect, count)}</dd>
            if prospect == :chance(game.now.year + 1) {
              <dd class="verdicts">{words.counted_verdicts(tally.of_verdicts(game.verdicts))}</dd>
            }
          }
        </div>
      }
    </dl>
  }
}

// This takes the focus, which brings it into view in a notebook that has been scrolled.
pub view SeedCard() {
  (seed, prospect, verdict) = reading.sleeper else return

  <div
    class="seed-card"
    role="group"
    aria-label="The chosen seed"
    aria-live="polite"
    aria-atomic="true"
    tabindex="-1"
    autofocus
  >
    <Picker
      title="A {seed.kind.name} seed at {words.meters(seed.spot.height())}"
      count={game.now.sleeping.size}
      noun="seed"
      on.step={reading.step(value, 0)}
    />
    <p>"It fell in year {seed.fell}. Its last spring is in year {seed.last_spring()}."</p>
    <p><b>{words.chance(prospect, game.now.year)}</b></p>
    <p>
      "Its stored food is {seed.food}."
      if verdict is some(known) { <b>" {words.verdict(known)}"</b> }
    </p>
    <small>"For another, tap it or use the arrow keys."</small>
  </div>
}
