// The dialog that starts a game, on the same mountain or another.
import browser
import widgets/dialog
import ./game
import ./rules/mountain { MountainNumber }

pub view NewMeadow(on.close) {
  var number: MountainNumber? = game.now.mountain.number

  // The dialog opens with the focus in a field that's already filled in, where a repeat of the
  // Enter that opened it would submit the form. So Enter plants only once a number is chosen.
  var has_chosen = false

  fn surprise() { (@number, @has_chosen) = (1 + Random.below(9999), true) }

  fn plant() {
    game.start(@number else return)
    on.close()
  }

  <dialog.Dialog aria-label="Plant a new meadow" on.close={on.close()}>
    <form on.submit={if @has_chosen { plant() }}>
      <h2>"Plant a new meadow"</h2>
      <p>"This replaces your meadow and its map."</p>
      <label>
        "Mountain number"
        <input
          aria-label="Mountain number"
          inputmode="numeric"
          value={edit @number}
          on.mount={element.select()}
          on.input={@has_chosen = true}
        />
        <small>
          "From 1 to 9999. A friend who has the same number gets the same land and weather."
        </small>
      </label>
      <footer>
        <button type="button" class="ghost" on.click={surprise()}>"Surprise me"</button>
        <button type="button" on.click={on.close()}>"Cancel"</button>
        <button type="button" class="primary" disabled={@number is none} on.click={plant()}>
          "Plant"
        </button>
      </footer>
    </form>
  </dialog.Dialog>
}
