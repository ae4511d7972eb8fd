import test_tabs { BrowserTab, TestColor, css, open_blank_tab, open_tab, wait }

with test_tabs

// The window is 960 by 600, so each of the lagoon's units is 5 pixels.
fn open_lagoon() -> BrowserTab {
  tab = open_blank_tab()
  tab.add_gpu()
  tab.resize(960, 600)
  tab.visit("/")
  wait(50ms)
  tab
}

fn color_at(tab: BrowserTab, x: F64, y: F64) -> TestColor { tab.color_at(css("canvas"), x, y) }

test "the lagoon is turquoise in the shallows, and dark blue at its edge" {
  tab = open_lagoon()
  (shallow, deep) = (color_at(tab, 330.0, 300.0), color_at(tab, 4.0, 4.0))
  expect shallow.g > shallow.r + 40 and shallow.b > shallow.r + 40
  expect deep.b > deep.g and deep.g < shallow.g - 30
}

test "a browser without WebGPU is told so" {
  expect open_tab("/").is_visible("This page needs WebGPU.")
}

// How many of 49 points, spread over a square, have a color that passes the test.
fn count_around(tab: BrowserTab, x: F64, y: F64, reach: F64, passes: fn(TestColor) -> Bool) -> Int {
  var count = 0
  for k in 0..49 {
    (across, down) = (F64(k % 7) / 3.0 - 1.0, F64(k / 7) / 3.0 - 1.0)
    if passes(color_at(tab, x + across * reach, y + down * reach)) { count += 1 }
  }

  count
}

fn is_coral(color: TestColor) -> Bool { color.r > color.g + 25 }

test "a rich reef has far more coral than a poor one, and open sand has none" {
  set_time_limit(120s)
  tab = open_lagoon()
  rich = count_around(tab, 480.0, 326.0, 70.0, is_coral)
  poor = count_around(tab, 614.0, 122.0, 70.0, is_coral)
  expect rich > 12 and 0 < poor < rich / 2
  expect count_around(tab, 480.0, 520.0, 40.0, is_coral) == 0
}
