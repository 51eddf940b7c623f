import test_tabs { BrowserTab, TestColor, css, open_tab, wait }

with test_tabs

const vest = TestColor { r: 255, g: 122, b: 31, a: 255 }

fn street_color(tab: BrowserTab, x: F64, y: F64) -> TestColor {
  scale = tab.bounding_box(css("#street")).width / 1000.0
  tab.color_at(css("#street"), x * scale, y * scale)
}

test "he starts at his post, in his own orange vest" {
  tab = open_tab("/")
  wait(100ms)
  expect street_color(tab, 330, 370) == vest
}
