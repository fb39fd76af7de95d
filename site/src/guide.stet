// How to play.
import widgets/dialog
import widgets/shortcuts
import ./keys

table Swatch | color: Literal | title: Str   | note: Str {
  deep       | "#74a851"      | "Deep soil"  | "Any seed"
  thin       | "#b4b27a"      | "Thin soil"  | "Heavy seeds only"
  half       | "#55854a"      | "Half shade" | "Heavy seeds only"
  dark       | "#3b6441"      | "Deep shade" | "Nothing sprouts"
  rock       | "#9d9a94"      | "Bare rock"  | "Nothing sprouts"
  water      | "#4a9abb"      | "Water"      | "Seeds drown"
}

pub view Guide(on.close) {
  <dialog.Dialog class="guide" aria-label="How to play" on.close={on.close()}>
    <header>
      <h2>"How a meadow walks"</h2>
      <button on.click={on.close()}>"Close"</button>
    </header>
    <p>
      "Each autumn, click a flower to choose it, drag to aim, and burst its head. The ring shows "
      "where the wind should take the seeds, though gusts and stones have their say. Every other "
      "flower drops two seeds nearby."
    </p>
    <ul class="legend">
      for swatch in Swatch.all {
        <li style.border-color={swatch.color}><b>{swatch.title}</b><small>{swatch.note}</small></li>
      }
    </ul>
    <p>
      <b>"Seeds sprout between 8 and 10 °C,"</b>
      " and that band climbs for twenty years. A flower blooms for three years, unless the heat "
      "catches it first."
    </p>
    <p>
      <b>"A seed that can't sprout sleeps,"</b>
      " as a gold dot. Light ones try for five springs and heavy ones for three, so you can sow "
      "the snow ahead. The game goes on while any seed lives."
    </p>
    <p>
      <b>"Crowded seedlings compete."</b>
      " The one with the most stored food wins, and a heavy seed always has more than a light one."
    </p>
    <details>
      <summary>"Keys"</summary>
      <shortcuts.Sheet commands={keys.commands}/>
      <shortcuts.Sheet commands={keys.map_commands}/>
    </details>
  </dialog.Dialog>
}
