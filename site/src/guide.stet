// How to play.
import browser
import widgets/dialog
import widgets/shortcuts
import ./keys
import ./paint/brush { Brush }
import ./paint/camera { Camera, Frame }
import ./paint/colors
import ./paint/looks { Look }
import ./rules/seed { Kind }
import ./rules/spot { Point }

table Swatch | color: Literal       | title: Str   | note: Str {
  deep       | colors.deep_soil     | "Deep soil"  | "Any seed"
  thin       | colors.thin_soil     | "Thin soil"  | "Heavy seeds only"
  half       | colors.in_half_shade | "Half shade" | "Heavy seeds only"
  dark       | colors.in_deep_shade | "Deep shade" | "Nothing sprouts"
  rock       | colors.rock          | "Bare rock"  | "Nothing sprouts"
  water      | colors.water         | "Water"      | "Seeds drown"
}

table meaning(look: Look) -> (Str, Str) {
  :sprout => ("Two leaves", "A chance next spring")
  :halo   => ("A halo", "A later chance")
  :cross  => ("A faint cross", "No chance")
}

fn food_range(kind: Kind) -> Text { "{kind.least_food} to {kind.most_food}" }

// A graphics reset leaves the canvas blank.
fn keep_painted(canvas: HTMLCanvasElement, look: Look) {
  paint_look(canvas, look)
  canvas.on_contextrestored(_ => paint_look(canvas, look))
}

fn paint_look(canvas: HTMLCanvasElement, look: Look) {
  brush = Brush { pen: canvas.get_context("2d") else return }
  frame = Frame { width: F64(canvas.width), height: F64(canvas.height) }
  brush.look_through(Camera { frame, center: Point(0.0, 1.0), scale: 5.0 })
  look.draw(brush, :light, Point(0.0, 0.0), 1.0)
}

pub view Guide(on.close) {
  <dialog.Dialog class="guide" aria-label="How to play" on.close={on.close()}>
    <header>
      <h2>"How a meadow walks"</h2>
      <button on.click={on.close()}>"Close"</button>
    </header>
    <p>
      "Each autumn, click a flower to choose it, drag to aim, and burst its head. The ring shows "
      "where the wind should take the seeds, though gusts and stones have their say. Every other "
      "flower drops two seeds nearby."
    </p>
    <ul class="legend">
      for swatch in Swatch.all {
        <li style.border-color={swatch.color}><b>{swatch.title}</b><small>{swatch.note}</small></li>
      }
    </ul>
    <p>
      <b>"Seeds sprout between 8 and 10 °C,"</b>
      " and that band climbs for twenty years. A flower blooms for three years, unless the heat "
      "catches it first."
    </p>
    <p>
      <b>"A seed that can't sprout sleeps,"</b>
      " and the game goes on while any seed lives. Light ones try for five springs and heavy ones "
      "for three, so you can sow the snow ahead. A sleeper's chance is the first of those springs "
      "in which its spot suits it, and no flower that's growing now is in its way."
    </p>
    <ul class="legend looks">
      for look in Look.all.reversed() key look.name {
        <li>
          <canvas
            width="72"
            height="72"
            aria-hidden="true"
            style.background-color={colors.deep_soil}
            on.mount={keep_painted(element, look)}
          ></canvas>
          <b>{meaning(look).0}</b>
          <small>{meaning(look).1}</small>
        </li>
      }
    </ul>
    <p>
      <b>"To read a sleeper,"</b>
      " press “Read seeds” and choose it on the slope. Your throw and your flower stay as they are."
    </p>
    <p>
      <b>"Chances are worked out afresh each autumn."</b>
      " A new flower may put off a chance or take it away, and a seedling may still be crowded out."
    </p>
    <p>
      <b>"Crowded seedlings compete."</b>
      " The one with the most stored food wins. A light seed has {food_range(:light)}, and a heavy "
      "one {food_range(:heavy)}. A sleeper that only “may bloom” beats the other sleepers, but "
      "could lose to a seed that falls this autumn."
    </p>
    <details>
      <summary>"Keys"</summary>
      <shortcuts.Sheet commands={keys.commands}/>
      <shortcuts.Sheet commands={keys.reading_commands}/>
      <shortcuts.Sheet commands={keys.map_commands}/>
    </details>
  </dialog.Dialog>
}
