import icons { Icon }

// A heading that names a flower or a seed, with buttons that step to its neighbors.
pub view Picker(title: Str, count: Int, noun: Str = "flower", on.step: Int) {
  <div class="picker">
    <h2>{title}</h2>
    <button
      class="icon small"
      aria-label="Previous {noun}"
      disabled={count < 2}
      on.click={on.step(-1)}
    >
      <Icon name={icons.chevron_left}/>
    </button>
    <button class="icon small" aria-label="Next {noun}" disabled={count < 2} on.click={on.step(1)}>
      <Icon name={icons.chevron_right}/>
    </button>
  </div>
}
