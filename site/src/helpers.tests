import test_tabs { BrowserTab, TestColor, css, open_tab }

// His vest shows this color 165 above his feet, when he stands to attention.
pub const orange = TestColor { r: 255, g: 122, b: 31, a: 255 }
pub const white = TestColor { r: 255, g: 255, b: 255, a: 255 }
pub const red = TestColor { r: 221, g: 42, b: 38, a: 255 }
pub const green = TestColor { r: 18, g: 201, b: 160, a: 255 }

// The parade is the same at any frame rate, and a low one is quicker to test.
pub fn open_page() -> BrowserTab {
  tab = open_tab("/")
  tab.set_frame_rate(5)
  tab
}

fn street_scale(tab: BrowserTab) -> F64 { tab.bounding_box(css("#street")).width / 1000.0 }

pub fn point_at_street(tab: BrowserTab, x: F64, y: F64) {
  tab.point_at(css("#street"), x * street_scale(tab), y * street_scale(tab))
}

pub fn street_color(tab: BrowserTab, x: F64, y: F64) -> TestColor {
  tab.color_at(css("#street"), x * street_scale(tab), y * street_scale(tab))
}

pub fn filled_panels(tab: BrowserTab) -> List<Text> {
  tab.texts(css(".panel:not(.blank) .numeral"))
}
