// What the notebook says of the sleeping seeds.
import ./game
import ./rules/forecast
import ./words

pub view SleeperCounts() {
  live rows = forecast.tally(game.prospects)

  if not @rows.is_empty() {
    <dl class="counts" aria-label="The sleeping seeds">
      for (title, has_chance) in [("Asleep with a chance", true), ("Asleep with none", false)]
          key title {
        group = @rows.filter(row => (row.0 is :chance(_)) == has_chance)
        if group.is_empty() { continue }
        <div class.hopeful={has_chance}>
          <dt>{title}</dt>
          for i, (prospect, count) in group key i { <dd>{words.counted(prospect, count)}</dd> }
        </div>
      }
    </dl>
  }
}
