import test_tabs { BrowserTab, TestColor, css, open_blank_tab, open_tab, wait }

with test_tabs

// The window is 960 by 600, so each of the lagoon's units is 5 pixels.
fn open_lagoon() -> BrowserTab {
  tab = open_blank_tab()
  tab.add_gpu()
  tab.resize(960, 600)
  tab.visit("/")
  wait(50ms)
  tab
}

fn color_at(tab: BrowserTab, x: F64, y: F64) -> TestColor { tab.color_at(css("canvas"), x, y) }

test "the lagoon is turquoise in the shallows, and dark blue at its edge" {
  tab = open_lagoon()
  (shallow, deep) = (color_at(tab, 330.0, 300.0), color_at(tab, 4.0, 4.0))
  expect shallow.g > shallow.r + 40 and shallow.b > shallow.r + 40
  expect deep.b > deep.g and deep.g < shallow.g - 30
}

test "a browser without WebGPU is told so" {
  expect open_tab("/").is_visible("This page needs WebGPU.")
}
