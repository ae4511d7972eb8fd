// The bar of buttons along the bottom.
import icons { Icon }
import ./hands

pub view Toolbar() {
  <footer class="toolbar panel">
    <div class="segmented" role="group" aria-label="Tool">
      <button aria-pressed={hands.tool == :net} on.click={hands.choose(:net)}>
        <Icon name={icons.fish}/>"Net"
      </button>
      <button aria-pressed={hands.tool == :coral} on.click={hands.choose(:coral)}>
        <Icon name={icons.sprout}/>"Grow reef"
      </button>
    </div>
  </footer>
}
