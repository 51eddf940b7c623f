import test_tabs { css, wait }
import ./helpers { open_page, open_paused, orange, point_at_street, street_color }

with test_tabs

test "the arrow keys lead him too" {
  tab = open_page()
  tab.click("Whistle")
  tab.key_down("right")
  for _ in 0..4 { tab.key_repeat("right") }
  tab.key_up("right")
  for key in ["up", "up", "down", "left"] { tab.press(key) }
  wait(4s)
  expect street_color(tab, 330.0 + 4.0 * 34.0, 370.0 - 34.0) == orange
}

test "a held key leads him as far as the pointer can, and one press brings him back" {
  tab = open_page()
  tab.click("Whistle")
  if each("key", "pointer") == "key" {
    tab.key_down("right")
    for _ in 0..30 { tab.key_repeat("right") }
    tab.key_up("right")
  } else {
    point_at_street(tab, 999, 535)
  }

  wait(3200ms)
  expect street_color(tab, 808, 370) == orange
  tab.press("left")
  wait(1600ms)
  expect street_color(tab, 808.0 - 34.0, 370) == orange and street_color(tab, 808, 370) != orange
}

test "in windows from 900 wide the Whistle button shows its key, and either one whistles" {
  (width, height) = each((1440, 900), (900, 400), (899, 900))
  tab = open_page()
  tab.resize(width, height)
  expect tab.texts(css("[aria-keyshortcuts=w] kbd")) == if width >= 900 { ["W"] } else { [] }
  expect tab.name_of(css("[aria-keyshortcuts=w]")) == "Whistle"
  expect not tab.has_text(css(".notice"), "makes it official")
  if each("button", "key") == "button" { tab.click("Whistle") } else { tab.press("w") }
  expect tab.has_text(css(".notice"), "makes it official")
}

test "W whistles, but not with Shift" {
  tab = open_paused()
  tab.resize(1440, 900)
  tab.click("Play")
  tab.press("shift+w")
  wait(500ms)
  expect tab.texts(css(".notice"))[0].starts_with("Lead the warden")
  tab.press("w")
  expect tab.texts(css(".notice"))[0].starts_with("The whistle makes it official.")
}

test "holding P pauses once" {
  tab = open_page()
  tab.key_down("p")
  tab.key_repeat("p")
  tab.key_up("p")
  expect tab.is_visible("Play")
}
