import shading { vec2 }
import test_tabs { css }
import ./viewer { Device, open_paused }

// Its top, bottom, left and width, and then how it's styled.
fn panel_for(width: F32, height: F32) -> Text {
  window = vec2(width, height)
  panel = panel_in(window)
  var told = "{panel.top} {panel.bottom} {panel.left} {panel.width}"
  if panel.has_moves_in_row { told += ", row" }
  if panel.is_compact(window) { told += ", compact" }
  if panel.hides_heading { told += ", no heading" }
  told
}

// These are some common windows, and those to either side of each size where the panel changes.
test panel_for {
  1280, 800 => "84 12 12 340"
  1201, 800 => "84 12 12 340"
  1200, 800 => "84 72 12 340"
  1000, 596 => "84 72 12 340"
  1000, 595 => "84 72 12 340, compact"
  1280, 501 => "84 12 12 340, compact"
  1280, 500 => "8 12 12 340, row, no heading"
  761, 700  => "84 72 12 302"
  760, 700  => "84 72 12 326"
  703, 700  => "84 72 12 300"
  701, 700  => "84 72 12 299, compact"
  667, 331  => "8 72 12 284, row, compact, no heading"
  700, 701  => "364 72 8 684, row, compact"
  390, 800  => "416 72 8 374, row"
  390, 773  => "401 72 8 374, row"
  390, 772  => "401 72 8 374, row, compact"
  357, 800  => "416 72 8 341, row"
  356, 800  => "416 72 8 340, row, compact"
  320, 568  => "295 72 8 304, row, compact"
}

test "style.css puts the journal above the toolbar in just the windows that are narrow or low"
    with test_tabs {
  set_time_limit(480s)
  (width, height) = each((900, 1000), (901, 1000), (1280, 500), (1280, 501))
  tab = open_paused(on: Device { width, height })
  (window, journal) = (vec2(F32(width), F32(height)), tab.bounding_box(css(".journal")))
  is_above = journal.y + journal.height <= tab.bounding_box(css(".toolbar")).y
  expect is_above == (is_narrow(window) or is_low(window))
}
