import test_tabs { BrowserTab, TestColor, becomes_true, css, open_blank_tab, open_tab, wait }
import ./rules/helpers as players { Player, lead, middle }
import ./rules/parade { Parade, post }
import ./rules/point { Point, rising }
import ./rules/procedure { Procedure }
import ./rules/snapshot { Snapshot }
import ./rules/street

// His vest shows this color 165 above his feet, when he stands to attention.
pub const orange = TestColor { r: 255, g: 122, b: 31, a: 255 }
pub const white = TestColor { r: 255, g: 255, b: 255, a: 255 }
pub const red = TestColor { r: 221, g: 42, b: 38, a: 255 }
pub const green = TestColor { r: 18, g: 201, b: 160, a: 255 }
pub const pink = TestColor { r: 255, g: 77, b: 154, a: 255 }

// The parade is the same at any frame rate, and a low one is quicker to test.
pub fn open_page() -> BrowserTab {
  tab = open_tab("/")
  tab.set_frame_rate(5)
  tab
}

// It stays paused unless it's told to play.
pub fn open_paused(browser: Str = "tab", frame_rate: Int = 4) -> BrowserTab {
  tab = open_blank_tab(browser: browser)
  tab.set_reduced_motion(true)
  tab.visit("/")
  tab.set_frame_rate(frame_rate)
  tab
}

// Starts a paused page with the pointer already at `place`, so that a test knows every tick. The
// wait lets its frames settle at their rate.
pub fn start_toward(tab: BrowserTab, place: Point) {
  point_at_street(tab, place.x, place.y)
  wait(1s)
  tab.press("p")
}

pub fn play(tab: BrowserTab, x: F64, y: F64, time: Duration) {
  point_at_street(tab, x, y)
  tab.click("Play")
  wait(time)
  tab.click("Pause")
}

// How many pixels one of the street's units takes.
pub fn street_scale(tab: BrowserTab) -> F64 { tab.bounding_box(css("#street")).width / 1000.0 }

pub fn point_at_street(tab: BrowserTab, x: F64, y: F64) {
  tab.point_at(css("#street"), x * street_scale(tab), y * street_scale(tab))
}

pub fn street_color(tab: BrowserTab, x: F64, y: F64) -> TestColor {
  tab.color_at(css("#street"), x * street_scale(tab), y * street_scale(tab))
}

pub fn difference(one: TestColor, other: TestColor) -> Int {
  (one.r - other.r).abs() + (one.g - other.g).abs() + (one.b - other.b).abs()
}

pub fn clock(tab: BrowserTab) -> Text { tab.texts(css(".clock")).join("") }

pub fn filled_panels(tab: BrowserTab) -> List<Text> {
  tab.texts(css(".panel:not(.blank) .numeral"))
}

pub fn answer_new_card(tab: BrowserTab, answer: Str) {
  tab.click("New card")
  tab.click(answer)
}

pub fn saved_card(tab: BrowserTab) -> List<u8> {
  earlier = tab.downloads().size
  tab.click("Save card")
  expect becomes_true(10s, () => tab.downloads().size > earlier)
  tab.downloads()[earlier].body
}

// A parade in the circle that's run beside a page at four frames a second, so that a `Player` who
// watches it can whistle in both. The page lags until it's needed, since one long wait is quicker.
pub type Twin {
  pub readonly parade: Parade = Parade(),
  player: Player = Player(),
  lag: Duration = 0s,
}

// Starts the paused page too.
pub fn Twin.new(tab: BrowserTab) -> Twin {
  start_toward(tab, street.middle)
  Twin {}
}

pub fn Twin.play_frame(edit self, tab: BrowserTab) {
  var whistles = false
  for _ in 0..30 {
    @parade.tick(middle)
    whistles = @player.whistles(@parade)
  }

  @lag += 250ms
  if not whistles { return }
  @wait_for_page()
  tab.press("w")
  @parade.blow_whistle()
}

pub fn Twin.wait_for_page(edit self) { wait(replace(edit @lag, 0s)) }

// The parade once he has been left at his post for this long.
pub fn left_at_post(seconds: Int) -> Parade {
  var parade = Parade()
  lead(edit parade, post, seconds)
  parade
}

pub fn shot_at_post(procedure: Procedure, seconds: Int) -> Snapshot {
  left_at_post(seconds).card.panel(procedure)?.shot else panic("the panel is blank")
}

// Places to look at, all the way round a circle.
pub fn circle(center: Point, radius: F64) -> List<Point> {
  List.filled_by(90, i => center + rising(F64(i) * 4.0) * radius)
}
