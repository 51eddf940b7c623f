import test_tabs { BrowserTab, becomes_true, css, wait }
import ./helpers { filled_panels, open_page, orange, point_at_street, street_color }

with test_tabs

// Each filled panel's caption, revision and report.
fn reports(tab: BrowserTab) -> List<Text> {
  filled_panels(tab).map(number => {
    print = css(".panel:nth-child({number}) button")
    tab.click(print)
    report = tab.texts(css(".account"))
    tab.press("escape")
    (tab.texts(print) + report).join(" ")
  })
}

fn saved_card(tab: BrowserTab) -> List<u8> {
  earlier = tab.downloads().size
  tab.click("Save card")
  expect becomes_true(10s, () => tab.downloads().size > earlier)
  tab.downloads()[earlier].body
}

test "after 45 seconds in the circle, a reload keeps the card and starts the street afresh" {
  set_time_limit(120s)
  tab = open_page()
  point_at_street(tab, 500, 505)
  wait(45s)
  tab.press("p")
  expect filled_panels(tab).size == 10 and tab.count(css(".revision")) > 0
  (written, drawn) = (reports(tab), saved_card(tab))

  tab.reload()
  wait(400ms)
  tab.press("p")
  expect reports(tab) == written and saved_card(tab) == drawn
  expect tab.browser_messages() == []
  expect street_color(tab, 330, 370) == orange
  expect tab.texts(css(".tempo b")) == ["92", "136"] and tab.is_visible("0% in step")
}
