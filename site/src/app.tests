import test_tabs { becomes_true, css, wait }
import ./helpers { filled_panels, open_page, orange, point_at_street, street_color }

with test_tabs

test "he starts at his post in his own orange vest, with a blank card" {
  tab = open_page()
  wait(600ms)
  expect street_color(tab, 330, 374) == orange
  expect filled_panels(tab) == [] and tab.count(css(".hint")) == 12
  expect tab.texts(css(".tempo b")) == ["92", "136"]
}

test "on the roundel he falls, gets up and unites the schools, which part when he leaves" {
  set_time_limit(120s)
  tab = open_page()
  point_at_street(tab, 500, 505)
  expect becomes_true(5s, () => tab.has_text(css(".notice"), "drifting together"))
  expect becomes_true(20s, () => tab.has_text(css(".notice"), "inspecting the road"))
  wait(3200ms)
  expect tab.has_text(css(".notice"), "drifting together")
  expect ["4", "10", "11"].all(number => filled_panels(tab).has(number))

  expect becomes_true(45s, () => tab.has_text(css(".notice"), "one samba"))
  expect tab.texts(css(".tempo b")) == ["114", "114"] and tab.is_visible("100% in step")
  expect becomes_true(10s, () => filled_panels(tab).has("12"))

  point_at_street(tab, 250, 480)
  expect becomes_true(15s, () => tab.has_text(css(".notice"), "drifting apart"))
}
