// Begins each lagoon, and keeps the page's words up to date with it.
import shading { Vec2 }
import ../life/keeper
import ./card
import ./layout
import ./reader
import ./report { Report }
import ./viewport

pub var report = Report {}

pub fn begin(window: Vec2, seed: Int = 1) {
  keeper.start_over(seed, is_tall: layout.is_tall(window))
  viewport.show_whole_lagoon(window)
  card.pick(none)
  refresh()
}

pub fn refresh() {
  @report = Report.of(keeper.world)
  card.refresh()
  reader.refresh()
}

task keep_reporting {
  loop {
    await sleep(200ms)
    refresh()
  }
}
