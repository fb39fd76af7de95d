// What the notebook shows beside the map.
import browser
import icons { Icon }
import ./atlas
import ./game
import ./keys
import ./picker { Picker }
import ./words

pub view Chronicle(on.retry) {
  <section class="chronicle" aria-label="The map">
    <hgroup role="status">
      <h2 class="headline">{words.headline(game.now)}</h2>
      <p class="story">{words.story(game.now)}</p>
    </hgroup>
    if game.now.has_living_seed() {
      <button class="primary" on.click={atlas.close()}>"Keep sowing"</button>
    } else {
      <button class="primary" on.click={on.retry()}>"Try again"</button>
    }
    if game.now.year > 1 { <Timeline/> }
    <Picker
      title="One line, of {atlas.traced.size.with_noun("generation", "generations")}"
      count={atlas.family.flowers.size}
      on.step={atlas.trace_next(value)}
    />
    <ol
      class="forebears"
      tabindex="0"
      aria-label="This flower's line"
      on.keydown={keys.keep_arrows(event)}
    >
      for id in atlas.traced {
        plant = game.now.plants.get(id) else continue
        <li style.border-color="hsl({plant.hue()} 75% 62%)">
          <b>"Year {plant.first_year}, at {words.meters(plant.spot().height())}"</b>
          <small>{words.origin(game.now, plant)}</small>
        </li>
      }
    </ol>
  </section>
}

view Timeline() {
  <div class="timeline">
    <b>"Year {atlas.year}"</b>
    <input
      type="range"
      aria-label="Year"
      min="1"
      max={game.now.year}
      value={atlas.year}
      on.input={atlas.show_year(value)}
      on.keydown={keys.keep_arrows(event)}
    />
    <button class="icon small" aria-label="Replay the climb" on.click={atlas.replay()}>
      <Icon name={icons.play}/>
    </button>
    <button class="icon small" aria-label="Save a picture" on.click={await save_picture()}>
      <Icon name={icons.image_down}/>
    </button>
  </div>
}

fn save_picture() {
  canvas = document.element("canvas")
  png = (await canvas.blob("image/png")) else return
  Files.download(File([png], "meadow-{game.now.mountain.number}.png"))
}
