import random
import test_tabs { BrowserTab, becomes_true, css, open_blank_tab, wait }
import ./helpers { filled_panels, open_page, orange, point_at_street, street_color }

with test_tabs

// Each filled panel's caption, revision and report.
fn reports(tab: BrowserTab) -> List<Text> {
  filled_panels(tab).map(number => {
    print = css(".panel:nth-child({number}) button")
    tab.click(print)
    report = tab.texts(css(".account"))
    tab.press("escape")
    (tab.texts(print) + report).join(" ")
  })
}

fn saved_card(tab: BrowserTab) -> List<u8> {
  earlier = tab.downloads().size
  tab.click("Save card")
  expect becomes_true(10s, () => tab.downloads().size > earlier)
  tab.downloads()[earlier].body
}

test "after 45 seconds in the circle, a reload keeps the card and starts the street afresh" {
  set_time_limit(120s)
  tab = open_page()
  point_at_street(tab, 500, 505)
  wait(45s)
  tab.press("p")
  expect filled_panels(tab).size == 10 and tab.count(css(".revision")) > 0
  (written, drawn) = (reports(tab), saved_card(tab))

  tab.reload()
  wait(400ms)
  tab.press("p")
  expect reports(tab) == written and saved_card(tab) == drawn
  expect tab.browser_messages() == []
  expect street_color(tab, 330, 370) == orange
  expect tab.texts(css(".tempo b")) == ["92", "136"] and tab.is_visible("0% in step")
}

// It stays paused unless it's told to play.
fn open_paused() -> BrowserTab {
  tab = open_blank_tab()
  tab.set_reduced_motion(true)
  tab.visit("/")
  tab.set_frame_rate(4)
  tab
}

fn play(tab: BrowserTab, x: F64, y: F64, time: Duration) {
  point_at_street(tab, x, y)
  tab.click("Play")
  wait(time)
  tab.click("Pause")
}

fn answer_new_card(tab: BrowserTab, answer: Str) {
  tab.click("New card")
  tab.click(answer)
}

// Each panel's revision, or 0 if it's blank.
fn revisions(tab: BrowserTab) -> List<Int> {
  filled = filled_panels(tab)
  List.filled_by(12, i => {
    label = tab.texts(css(".panel:nth-child({i + 1}) .revision")).first()
    if label is some(text) {
      text["Rev. ".size..].to_int() else panic("it has no number")
    } else {
      if filled.has("{i + 1}") { 1 } else { 0 }
    }
  })
}

type Move = play | reload | reopen | hide | decline | accept

test "whatever is done in two tabs, both show one card, and only a yes to New card loses any of it" {
  set_time_limit(120s)
  var draws = random.new(each(u64(1), 2, 3)), moves = Move.all.list() + Move.all
  draws.shuffle(edit moves)
  var tabs = [open_paused(), open_paused()], card = List.filled(12, 0)
  for move in moves {
    which = draws.below(2)
    if card.all(revision => revision == 0) or move == :play {
      play(tabs[which], 200.0 + draws.float() * 600.0, 335.0 + draws.float() * 250.0, 7s)
      played = revisions(tabs[which])
      expect played.sum() > 0 and every i in 0..12 { played[i] >= card[i] }
      card = played
    }

    picture = saved_card(tabs[which])
    match move {
      :play => {}
      :reload => tabs[which].reload()
      :reopen => {
        for tab in tabs { tab.close() }
        tabs = [open_paused(), open_paused()]
      }
      :hide => {
        tabs[which].hide()
        wait(1s)
        tabs[which].show()
      }
      :decline => answer_new_card(tabs[which], "Cancel")
      :accept => {
        answer_new_card(tabs[which], "Start over")
        card = List.filled(12, 0)
      }
    }

    wait(250ms)
    for tab in tabs {
      expect revisions(tab) == card and tab.browser_messages() == []
    }

    expect move == :accept or saved_card(tabs[1 - which]) == picture
  }
}
