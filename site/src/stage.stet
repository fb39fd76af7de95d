// The canvas, and the buttons and badges over it.
import browser
import icons { Icon }
import extra/zoomable/buttons
import ./animation
import ./atlas
import ./game
import ./lens
import ./paint/camera { closest_scale }
import ./pointer
import ./reading
import ./words

pub view Stage() {
  <div class="stage">
    // Each mountain gets a canvas of its own, on which the camera starts afresh.
    <canvas
      key={game.now.mountain.number}
      class.reading={reading.is_open}
      role="img"
      aria-label="The mountain, with {game.now.flowers().size.with_noun("flower", "flowers")}"
      on.mount={await start(element)}
      on.pointerdown={pointer.press(event)}
      on.pointermove={pointer.move(event)}
      on.pointerup={pointer.lift(event)}
      on.pointercancel={pointer.cancel(event)}
      on.wheel={pointer.turn_wheel(event)}
    ></canvas>
    if atlas.is_open {
      <buttons.Buttons
        can_zoom_in={(atlas.zoomed?.scale else 0.0) < closest_scale}
        can_zoom_out={atlas.zoomed is not none}
        on.zoom={lens.zoom(value)}
      />
    }
    if not atlas.is_open { <WindVane/> }
    if game.now.year == 1 and game.can_play and not atlas.is_open {
      <p class="hint">"Drag on the slope to aim, then burst the seed head."</p>
    }
    <div class="stage-buttons">
      if game.passing is not none {
        <button on.click={game.finish_year()}><Icon name={icons.skip_forward}/>"Skip ahead"</button>
      } else if not atlas.is_open {
        <button on.click={atlas.open()}><Icon name={icons.mountain_snow}/>"Map"</button>
      } else if game.can_play {
        <button on.click={atlas.close()}><Icon name={icons.flower}/>"Close the map"</button>
      }
      if reading.can_open {
        <button class.reading={reading.is_open} on.click={reading.toggle()}>
          <Icon name={icons.search}/>
          if reading.is_open { "Stop reading" } else { "Read seeds" }
        </button>
      }
    </div>
  </div>
}

view WindVane() {
  <p class="wind">
    <span style.rotate="{game.weather.wind.bearing()}deg"><Icon name={icons.arrow_up}/></span>
    "Wind {words.wind(game.weather.wind)}"
  </p>
}

fn start(canvas: HTMLCanvasElement) {
  lens.reset()
  pointer.reset()
  await animation.run(canvas)
}
