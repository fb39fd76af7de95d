import ./atlas
import ./chronicle { Chronicle }
import ./controls { Controls }
import ./game
import ./guide { Guide }
import ./keys
import ./new_meadow { NewMeadow }
import ./sleepers { SleeperCounts }
import ./stage { Stage }
import ./words

var is_planting = false
var is_guide_open = false

// On a phone, "New meadow" is at the far end of the notebook from the burst button.
task turn_back_the_notebook {
  restart on game.beginnings

  await next_draw()
  Window.scroll("notebook", 0, 0)
}

view Page() {
  <main class="game light" on.keydown={keys.press(event)}>
    <Stage/>
    <div id="notebook" class="notebook">
      <header>
        <h1>"A Meadow Walks Uphill"</h1>
        <p class="date">"Autumn of year {game.now.year}, on mountain {game.now.mountain.number}"</p>
      </header>
      <SaveWarning/>
      <Census/>
      if atlas.is_open {
        <Chronicle on.retry={@is_planting = true}/>
      } else {
        <Controls/>
        <Report/>
        <SleeperCounts/>
      }
      <footer>
        <button class="ghost small" on.click={@is_guide_open = true}>"How to play"</button>
        <button class="ghost small" on.click={@is_planting = true}>"New meadow"</button>
      </footer>
    </div>
    if @is_guide_open { <Guide on.close={@is_guide_open = false}/> }
    if @is_planting { <NewMeadow on.close={@is_planting = false}/> }
  </main>
}

view SaveWarning() {
  if game.is_save_unreadable {
    <p class="alert warning" role="alert">
      "Your saved meadow couldn't be read. Playing on will replace that save."
    </p>
  } else if game.year_not_reached is some(year) {
    <p class="alert warning" role="alert">
      "Your meadow was saved in year {year}, but could only be opened as far as year "
      "{game.now.year}. Playing on will replace that save."
    </p>
  }
}

view Census() {
  <dl class="census">
    <div><dt>"Flowers"</dt><dd>"{game.now.flowers().size}"</dd></div>
    <div><dt>"Seeds asleep"</dt><dd>"{game.now.sleeping.size}"</dd></div>
    <div><dt>"Warming"</dt><dd>"+{words.degrees(game.weather.warming())}"</dd></div>
  </dl>
}

view Report() {
  <p class="report" role="status">
    if game.now.year == 1 {
      "The mountain is warming, and these flowers can move only as seeds. "
      "Keep them between the heat and the snow, one throw a year, all the way to the summit."
    } else {
      if not game.last_throw.is_empty() {
        <span class="throw">"{words.throw_report(game.last_throw)} "</span>
      }
      {words.report(game.last_fates)}
    }
  </p>
}
