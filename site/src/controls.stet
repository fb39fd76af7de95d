// The controls for this autumn's throw.
import ./game
import ./keys
import ./picker { Picker }
import ./rules/flight { Throw, least_burst, most_burst, most_tilt }
import ./rules/forecast
import ./rules/seed { Conditions, Kind }
import ./rules/spot { Point }
import ./rules/wait
import ./sleepers { SeedCard }
import ./words

pub view Controls() {
  <section class="controls" aria-label="This autumn's throw">
    <SeedCard/>
    if game.head_root is some(root) {
      <fieldset disabled={not game.can_play}>
        <Picker
          title="Seed head at {words.meters(root.spot().height())}"
          count={game.now.flowers().size}
          on.step={game.pick_next(value)}
        />
        <SeedPicker/>
        <Sliders/>
        <Outlook root={root}/>
      </fieldset>
    } else if wait.of_meadow(game.now) is some(ahead) {
      <p class="waiting">{words.waiting(ahead)}</p>
    }
    // A button that's really disabled would lose the keyboard's focus every year.
    <button class="primary go" aria-disabled={not game.can_play} on.click={game.pass_year()}>
      if not game.can_play {
        "A year passes…"
      } else if game.head is none {
        "Wait for spring"
      } else {
        "Burst the seed head"
      }
    </button>
  </section>
}

view SeedPicker() {
  <div class="kinds" role="group" aria-label="Seeds">
    for kind in Kind.all {
      <button
        class="plain"
        aria-pressed={game.throw.kind == kind}
        on.click={game.set_throw(Throw { ..game.throw, kind })}
      >
        <strong>"{kind.count} {kind.name} seeds"</strong>
        <small>{words.strength(kind)}</small>
      </button>
    }
  </div>
}

view Sliders() {
  <div class="sliders" on.keydown={keys.keep_arrows(event)}>
    <label>
      <span>"Tilt" <b class="tilt">{words.tilt(game.throw.tilt)}</b></span>
      <input
        type="range"
        aria-label="Tilt"
        min={-most_tilt}
        max={most_tilt}
        value={game.throw.tilt}
        on.input={game.set_throw(Throw { ..game.throw, tilt: value })}
      />
    </label>
    <label>
      <span>"Burst" <b class="burst">"{game.throw.burst}%"</b></span>
      <input
        type="range"
        aria-label="Burst"
        min={least_burst}
        max={most_burst}
        value={game.throw.burst}
        on.input={game.set_throw(Throw { ..game.throw, burst: value })}
      />
    </label>
  </div>
}

view Outlook(root: Point) {
  live middle = game.throw.landing(root, game.weather.wind).center.spot()
  live prospect = forecast.of_spot(game.now, game.throw.kind, @middle)
  live is_next_spring = @prospect == :chance(game.now.year + 1)

  <div
    class="outlook"
    class.good={@is_next_spring}
    class.later={@prospect is :chance(_) and not @is_next_spring}
  >
    <small>"Middle of the ring, next spring"</small>
    <p>{words.conditions(Conditions(game.now.mountain, game.next_spring, @middle))}</p>
    <p><b>{words.outlook(@prospect, game.now.year)}</b></p>
  </div>
}
