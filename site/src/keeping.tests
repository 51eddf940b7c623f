import json { Json }
import random
import test_tabs { BrowserTab, TestColor, css, wait }
import ./helpers {
  answer_new_card, clock, filled_panels, open_page, open_paused, orange, play, point_at_street,
  saved_card, start_toward, street_color,
}
import ./rules/entry { PanelEntry }
import ./rules/point { point }
import ./rules/procedure { Procedure }

with test_tabs

// Each filled panel's caption, revision and report.
fn reports(tab: BrowserTab) -> List<Text> {
  filled_panels(tab).map(number => {
    print = css(".panel:nth-child({number}) button")
    tab.click(print)
    report = tab.texts(css(".account"))
    tab.press("escape")
    (tab.texts(print) + report).join(" ")
  })
}

test "after 45 seconds in the circle, a reload keeps the card and starts the street afresh" {
  set_time_limit(120s)
  tab = open_page()
  point_at_street(tab, 500, 505)
  wait(45s)
  tab.press("p")
  expect filled_panels(tab).size == 10 and tab.count(css(".revision")) > 0
  (written, drawn) = (reports(tab), saved_card(tab))

  tab.reload()
  wait(400ms)
  tab.press("p")
  expect reports(tab) == written and saved_card(tab) == drawn
  expect tab.browser_messages() == []
  expect street_color(tab, 330, 370) == orange
  expect tab.texts(css(".tempo b")) == ["92", "136"] and tab.is_visible("0% in step")
}

// Each panel's revision, or 0 if it's blank.
fn revisions(tab: BrowserTab) -> List<Int> {
  tab.texts(css(".print, .placeholder")).map(text => {
    if text.cut_text("Rev. ").1 is some(number) {
      number.to_int() else panic("it has no number")
    } else {
      if text.lower_ascii() == "awaiting incident" { 0 } else { 1 }
    }
  })
}

type Move = play | reload | reopen | hide | decline | accept

test "whatever is done in two tabs, both show one card, and only a yes to New card loses any of it" {
  set_time_limit(240s)
  var draws = random.new(each(u64(1), 2, 3)), moves = Move.all.list() + Move.all
  draws.shuffle(edit moves)
  var tabs = [open_paused(), open_paused()], card = List.filled(12, 0)
  for move in moves {
    which = draws.below(2)
    if card.all(revision => revision == 0) or move == :play {
      play(tabs[which], 200.0 + draws.float() * 600.0, 335.0 + draws.float() * 250.0, 7s)
      played = revisions(tabs[which])
      expect played.sum() > 0 and every i in 0..12 { played[i] >= card[i] }
      card = played
    }

    picture = if move is :reload | :reopen { some(saved_card(tabs[which])) } else { none }
    match move {
      :play => {}
      :reload => tabs[which].reload()
      :reopen => {
        for tab in tabs { tab.close() }
        tabs = [open_paused(), open_paused()]
      }
      :hide => {
        tabs[which].hide()
        wait(1s)
        tabs[which].show()
      }
      :decline => answer_new_card(tabs[which], "Cancel")
      :accept => {
        answer_new_card(tabs[which], "Start over")
        card = List.filled(12, 0)
      }
    }

    wait(250ms)
    for tab in tabs {
      expect revisions(tab) == card and tab.browser_messages() == []
    }

    expect picture is none or saved_card(tabs[which]) == picture
  }
}

test "on a later visit blanks fill, revisions count on, and a yes to New card blanks it at once" {
  set_time_limit(240s)
  tab = open_paused()
  play(tab, 500, 505, 45s)
  before = revisions(tab)
  expect before[2] == 0
  tab.reload()
  play(tab, 760, 480, 30s)
  expect revisions(tab)[2] == 2
  tab.reload()
  play(tab, 800, 400, 30s)
  after = revisions(tab)
  expect after[2] == 3 and every i in 0..12 { after[i] >= before[i] }

  answer_new_card(tab, "Cancel")
  tab.reload()
  expect revisions(tab) == after
  answer_new_card(tab, "Start over")
  tab.reload()
  expect filled_panels(tab) == [] and tab.browser_messages() == []
}

test "panels from two tabs are both there once they've been closed" {
  set_time_limit(120s)
  tabs = [open_paused(), open_paused()]
  play(tabs[0], 330, 535, 6s)
  expect filled_panels(tabs[1]).has("2") and not filled_panels(tabs[1]).has("3")
  play(tabs[1], 760, 480, 7s)
  for tab in tabs { tab.close() }
  filled = filled_panels(open_paused())
  expect filled.has("2") and filled.has("3")
}

test "two tabs that play at once end with one card, which has what each would have had alone" {
  set_time_limit(240s)
  places = [(330.0, 535.0), each((330.0, 535.0), (760.0, 480.0))]
  tabs = [
    open_paused(),
    open_paused(),
    open_paused(browser: "alone"),
    open_paused(browser: "apart"),
  ]
  for i, tab in tabs {
    point_at_street(tab, places[i % 2].0, places[i % 2].1)
    tab.click("Play")
  }

  wait(8s)
  for tab in tabs { tab.click("Pause") }
  cards = tabs.map(revisions)
  expect cards[0] == cards[1] and cards[2].sum() >= 3
  expect cards[0].map(it => it > 0) == List.filled_by(12, i => cards[2][i] + cards[3][i] > 0)
  if places[0] == places[1] { expect cards[0] == cards[2] }
}

test "New card in one tab closes the other's report, and no old panel comes back as that plays on" {
  set_time_limit(120s)
  (one, other) = (open_paused(), open_paused())
  play(other, 330, 535, 6s)
  other.click(css(".panel:nth-child(2) button"))
  expect other.count(css(".report")) == 1
  answer_new_card(one, "Start over")
  expect other.count(css(".report")) == 0 and filled_panels(other) == []

  play(other, 760, 480, 8s)
  other.reload()
  for tab in [one, other] { expect filled_panels(tab) == ["3", "5", "9"] }
}

test "after a yes in another tab, a parade fills the blank card, and panel 1 waits for a whistle" {
  set_time_limit(240s)
  (tab, other) = (open_paused(), open_paused())
  for either in [tab, other] { either.resize(1440, 900) }
  start_toward(tab, point(500, 505))
  wait(20s)
  expect clock(tab) == "20.0 s"
  answer_new_card(other, "Start over")
  other.close()
  wait(10s)
  expect clock(tab) == "30.0 s" and filled_panels(tab) == ["4", "5", "10", "11"]
  tab.press("w")
  wait(10s)
  expect clock(tab) == "40.0 s" and filled_panels(tab) == ["1", "4", "5", "7", "9", "10", "11"]
}

// A tab that's frozen, or in the back/forward cache, doesn't hear what another one stores.
test "a tab that missed New card doesn't bring back its old panels" {
  set_time_limit(120s)
  tab = open_paused()
  play(tab, 330, 535, 3s)
  expect filled_panels(tab) == ["1"]
  tab.store(:unsent, "samba/panel/1", none, is_heard: false)
  tab.store(:unsent, "samba/edition", "1", is_heard: false)
  if each("shown again", "played on") == "shown again" {
    tab.hide()
    tab.show()
    expect filled_panels(tab) == [] and tab.stored(:unsent, "samba/panel/1") is none
  } else {
    // A school still holds him, so panel 1 is taken afresh.
    play(tab, 330, 535, 3s)
    entry = PanelEntry.read(:first_contact, tab.stored(:unsent, "samba/panel/1") else "")
    expect entry is some(taken) and taken.panel.shot.tick > 3 * 120 and revisions(tab)[0] == 1
  }
}

test "a tab that missed New card keeps all that it earns afterward, like one that heard" {
  set_time_limit(120s)
  cards = [true, false].map(is_heard => {
    tab = open_paused(browser: "{is_heard}")
    play(tab, 330, 535, 3s)
    tab.store(:unsent, "samba/edition", "1", is_heard: is_heard)
    tab.store(:unsent, "samba/panel/1", none, is_heard: is_heard)
    play(tab, 330, 535, 5s)
    tab.reload()
    reports(tab)
  })

  expect cards[0].size >= 2 and cards[1] == cards[0]
}

test "a tab mends a panel that another has stored a poorer or an outdated one over" {
  set_time_limit(120s)
  tab = open_paused()
  play(tab, 330, 535, 3s)
  outdated = tab.stored(:unsent, "samba/panel/1")
  answer_new_card(tab, "Start over")
  play(tab, 330, 535, 3s)
  poorer = tab.stored(:unsent, "samba/panel/1")
  tab.reload()
  play(tab, 760, 480, 3s)
  expect revisions(tab)[0] == 2
  finer = tab.stored(:unsent, "samba/panel/1")
  for text in [poorer, outdated] {
    tab.store(:unsent, "samba/panel/1", text)
    expect tab.stored(:unsent, "samba/panel/1") == finer and revisions(tab)[0] == 2
  }
}

test "the highest edition in storage is the card's, whether the yes, a panel or the stamp names it" {
  set_time_limit(120s)
  tab = open_paused()
  play(tab, 330, 535, 3s)
  panel = tab.stored(:unsent, "samba/panel/1") else panic("it wasn't kept")
  stamp = `{"edition":0,"time":545}`
  for (of_yes, of_panel, of_stamp) in [(5, 4, 3), (3, 5, 4), (4, 3, 5), (4, 5, 5)] {
    tab.store(:unsent, "samba/edition", "{of_yes}", is_heard: false)
    for (key, text, edition) in [("panel/1", panel, of_panel), ("stamp", stamp, of_stamp)] {
      renumbered = text.replace(`"edition":0`, `"edition":` + "{edition}")
      tab.store(:unsent, "samba/{key}", renumbered, is_heard: false)
    }

    tab.reload()
    expect (filled_panels(tab) == ["1"]) == (of_panel == 5)
    expect tab.has_text(css(".stamp"), "54.5 s") == (of_stamp == 5)
  }
}

test "what can't be read is blank, and costs no other panel" {
  set_time_limit(120s)
  tab = open_paused()
  play(tab, 330, 535, 6s)
  answer_new_card(tab, "Start over")
  play(tab, 330, 535, 6s)
  for (key, left) in [("edition", "1 2"), ("panel/2", "1"), ("panel/1", "")] {
    tab.store(:unsent, "samba/{key}", "nonsense", is_heard: false)
    tab.reload()
    expect filled_panels(tab).join(" ") == left
  }

  play(tab, 330, 535, 2s)
  tab.reload()
  expect filled_panels(tab) == ["1"]
}

test "if the browser won't keep the card, the page plays on, says so once, and asks on leaving" {
  set_time_limit(120s)
  tab = open_page()
  tab.set_storage_full(true)
  wait(1s)
  expect not tab.has_text(css(".notice"), "won't keep")
  wait(1s)
  expect filled_panels(tab) == ["1"] and tab.has_text(css(".notice"), "won't keep your card")

  // It waits to be read.
  tab.hide()
  wait(1m)
  tab.show()
  wait(9s)
  expect tab.has_text(css(".notice"), "won't keep")
  wait(2s)
  filled = filled_panels(tab)
  always(() => not tab.has_text(css(".notice"), "won't keep"), () => wait(4s))
  expect filled_panels(tab).size > filled.size

  tab.click("Pause")
  tab.reload()
  expect tab.browser_messages() == ["Leave site?"] and filled_panels(tab) == []
}

test "a browser that won't keep the card asks before a reload, and not for a blank card" {
  tab = open_page()
  tab.set_storage_full(true)
  wait(3s)
  expect filled_panels(tab) == ["1"]
  tab.reload()
  expect tab.browser_messages() == ["Leave site?"]

  tab.reload()
  wait(3s)
  answer_new_card(tab, "Start over")
  tab.reload()
  expect tab.browser_messages().size == 1
}

test "once the browser has room again it keeps the panels that it refused, and doesn't ask" {
  set_time_limit(120s)
  tab = open_paused()
  tab.set_storage_full(true)
  play(tab, 330, 535, 3s)
  tab.set_storage_full(false)
  play(tab, 330, 535, 3s)
  tab.reload()
  expect filled_panels(tab) == ["1", "2"] and tab.browser_messages() == []
}

test "New card blanks the kept card even if the browser has no room for more" {
  set_time_limit(120s)
  tab = open_paused()
  play(tab, 330, 535, 3s)
  tab.set_storage_full(true)
  answer_new_card(tab, "Start over")
  tab.reload()
  expect filled_panels(tab) == [] and tab.browser_messages() == []
}

test "a panel and its open report are painted again when another tab's picture takes its place" {
  set_time_limit(120s)
  (tab, elsewhere) = (open_paused(), open_paused(browser: "elsewhere"))
  play(tab, 330, 535, 3s)
  play(elsewhere, 760, 480, 3s)
  for either in [tab, elsewhere] { either.click(css(".panel:nth-child(1) button")) }
  expect swatches(tab, ".report") != swatches(elsewhere, ".report")

  // It's Rev. 1 of a later edition, as a tab that was frozen would find it.
  text = elsewhere.stored(:unsent, "samba/panel/1") else panic("it wasn't kept")
  tab.store(:unsent, "samba/panel/1", text.replace(`"edition":0`, `"edition":1`))
  expect swatches(tab, ".report") == swatches(elsewhere, ".report")
  expect tab.texts(css(".account")) == elsewhere.texts(css(".account"))
  for either in [tab, elsewhere] { either.press("escape") }
  wait(1s)
  expect swatches(tab, ".panel") == swatches(elsewhere, ".panel")
}

// The colors along a line through him.
fn swatches(tab: BrowserTab, holder: Str) -> List<TestColor> {
  canvas = css("{holder} canvas")
  box = tab.bounding_box(canvas)
  List.filled_by(
    12,
    i => tab.color_at(canvas, box.width * (0.35 + F64(i) * 0.025), box.height * 0.4),
  )
}

// The page stored these twelve panels, and showed these words for them, before it had a stamp.
const full_card: [u8] = embed "full_card.sample.jsonl"

data Sample is Json { words: Text, entry: json.RawJson }

fn squeezed(text: Str) -> Text { text.lower_ascii().words().list().join("") }

test "a full card from before the stamp opens with every pose, revision and report as it was" {
  set_time_limit(120s)
  samples = full_card.utf8_lossy().lines().map(line => json.decode<Sample>(line))
  tab = open_paused()
  for i, sample in samples {
    tab.store(:unsent, "samba/panel/{i + 1}", sample.entry.text(), is_heard: false)
  }

  tab.reload()
  expect samples.size == 12 and reports(tab).map(squeezed) == samples.map(it => squeezed(it.words))
  expect tab.has_text(css(".stamp"), "to earn a stamp")
  for i, sample in samples {
    expect tab.stored(:unsent, "samba/panel/{i + 1}") == sample.entry.text()
    entry = PanelEntry.read(Procedure.all[i], sample.entry.text()) else panic("it can't be read")
    expect sample.entry.text().contains(json.encode(entry.panel.shot.pose))
  }
}
