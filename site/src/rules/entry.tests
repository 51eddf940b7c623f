import ./helpers { drawn_walk, lead, play_until }
import ./parade { Parade, post }

test "however he's led, each panel reads back as it was whenever it's filled or revised" (
  seed: u16,
  edition: u32,
) {
  var parade = Parade()
  for goal in drawn_walk(seed)[..30 * 120] {
    pictures = copy parade.card.pictures_taken
    parade.tick(goal)
    if parade.card.pictures_taken == pictures { continue }
    procedure = parade.card.latest else panic("a picture was just taken")
    entry = PanelEntry {
      edition,
      panel: parade.card.panel(procedure) else panic("it was just filled"),
    }

    expect PanelEntry.read(procedure, entry.text()) == entry
  }
}

// This is all that the page from before the second lane asks of the floats.
data FormerTruck is Json { progress: Int = 3000 }
data FormerTraffic is Json { parrot: FormerTruck, pineapple: FormerTruck }

test "a panel from any moment of a round reads back, and the former page can read it too" {
  var parade = Parade()
  play_until(edit parade, it => {
    shot = it.snapshot()
    procedure = Procedure.all.first_where(procedure => procedure.is_shown_by(shot))
    if it.ticks % 20 == 0 and procedure is some(shown) {
      entry = PanelEntry { edition: 0, panel: Panel { shot, revision: 1 } }
      expect PanelEntry.read(shown, entry.text()) == entry
      former = json.parse(entry.text()).at("panel").at("shot").at("traffic").decode<FormerTraffic>()
      places = [former.parrot.progress, former.pineapple.progress]
      expect places.all(place => 0 <= place <= 21_000) and places.sum() <= 29_000
    }

    it.card.stamp is not none and not it.traffic.is_cleared()
  })
}

fn first_entry() -> PanelEntry {
  var parade = Parade()
  lead(edit parade, post, 2)
  PanelEntry {
    edition: 0,
    panel: parade.card.panel(:first_contact) else panic("the panel is blank"),
  }
}

test "nonsense, a text that's cut short and another panel's picture all count as blank" {
  text = first_entry().text()
  for nonsense in [
    "",
    "nonsense",
    "null",
    "[]",
    "\{}",
    `{"edition":0,"panel":{}}`,
    text[..text.size - 1],
    "[".repeat(100_000),
  ] {
    expect PanelEntry.read(:first_contact, nonsense) is none
  }

  expect Procedure.all.filter(procedure => PanelEntry.read(procedure, text) is not none)
    == [:first_contact]
}

test "so does a panel with a number that it could never have had" {
  var entry = first_entry()
  number = each(-1, 5000, Int.max_value())
  match each(0..6) {
    0 => entry.edition = if number == 5000 { 1 << 32 } else { number }
    1 => entry.panel.revision = if number == 5000 { 0 } else { number }
    2 => entry.panel.shot.tangle = number
    3 => entry.panel.shot.tick = -number.abs()
    4 => entry.panel.shot.pose.head.x = F64(number) * 1e3
    else => entry.panel.shot.run_up[0].limbs[3].tip.y = F64(number) * 1e3
  }

  expect PanelEntry.read(:first_contact, entry.text()) is none
}

expect read_edition("7") == 7
expect ["", "seven", "-1", "9223372036854775807"].all(text => read_edition(text) is none)

test "a stamp reads back as it was" (edition: u32, spare: u16) {
  stamp = StampEntry { edition, time: 300 + Int(spare) }
  expect StampEntry.read(stamp.text()) == stamp
}

test "a stamp that's nonsense, or has a time that no round could take, is blank" {
  for time in ["299", "0", "-545", "545.5", `"545"`, "null", "9223372036854775807"] {
    expect StampEntry.read(`{"edition":0,"time":` + time + "}") is none
  }

  expect ["", "545", "\{}", `{"edition":-1,"time":545}`].all(text => StampEntry.read(text) is none)
  expect StampEntry.read(`{"edition":0,"time":545}`) == StampEntry { edition: 0, time: 545 }
}

// Visitors' browsers hold texts like this. A change to the scoring or to what a caption needs could
// blank their panels, and the check of saved types wouldn't notice.
const sample: [u8] = embed "entry.sample.json"

test "a panel that was kept by the first version to keep any is still read" {
  entry = PanelEntry.read(:first_contact, sample.utf8_lossy())
  expect entry?.panel.shot.tick == 189 and entry?.panel.revision == 1
}
