// The dialog that starts a game, on the same mountain or another.
import widgets/dialog
import ./game
import ./rules/mountain { MountainNumber }

pub view NewMeadow(on.close) {
  var number: MountainNumber? = game.now.mountain.number

  fn plant() {
    game.start(@number else return)
    on.close()
  }

  <dialog.Dialog aria-label="Plant a new meadow" on.close={on.close()}>
    <form on.submit={plant()}>
      <h2>"Plant a new meadow"</h2>
      <p>"This replaces your meadow and its map."</p>
      <label>
        "Mountain number"
        <input aria-label="Mountain number" inputmode="numeric" value={edit @number}/>
        <small>
          "From 1 to 9999. A friend who has the same number gets the same land and weather."
        </small>
      </label>
      <footer>
        <button type="button" class="ghost" on.click={@number = 1 + Random.below(9999)}>
          "Surprise me"
        </button>
        <button type="button" on.click={on.close()}>"Cancel"</button>
        <button class="primary" disabled={@number is none}>"Plant"</button>
      </footer>
    </form>
  </dialog.Dialog>
}
