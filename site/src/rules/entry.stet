// A panel or a stamp as the text that the browser keeps. That text may come back damaged, or from
// another version of the page, so it counts only if he could have earned it.
import json { Json }
import ./card { Panel, RoundTime }
import ./pose { Pose, downward_reach, side_reach, upward_reach }
import ./procedure { Procedure }
import ./tangle
import ./traffic { Traffic }

// An entry names the edition of the card that it was earned on.
pub data PanelEntry { edition: Int, panel: Panel }
pub PanelEntry is Json { is_saved = true }

// The page from before the second lane refuses a float that's beyond the first, and a tab of it
// that's still open would store its own panel over this one again and again. It skips a field that
// it doesn't know, so such a float's progress is stored under another name.
pub fn PanelEntry.text(self) -> Text {
  text = json.encode(self)
  if suits_one_lane_page(@panel.shot.traffic) {
    text
  } else {
    text.replace(`"progress"`, `"travel"`)
  }
}

// These are that page's limits, so they stay the same whatever becomes of the street's.
fn suits_one_lane_page(traffic: Traffic) -> Bool {
  (parrot, pineapple) = (traffic.truck(:parrot).progress, traffic.truck(:pineapple).progress)
  0 <= parrot <= 21_000 and 0 <= pineapple <= 21_000 and parrot + pineapple <= 29_000
}

pub fn PanelEntry.read(procedure: Procedure, text: Str) -> PanelEntry? {
  claim if result is some(entry) {
    procedure.is_shown_by(entry.panel.shot)
      and entry.panel.revision >= 1
      and is_edition(entry.edition)
  }

  entry = try json.try_decode<PanelEntry>(text.replace(`"travel"`, `"progress"`))
  if is_edition(entry.edition) and is_genuine(entry.panel, procedure) { entry } else { none }
}

pub data StampEntry { edition: Int, time: RoundTime }
pub StampEntry is Json { is_saved = true }

pub fn StampEntry.text(self) -> Text { json.encode(self) }

// No round goes on for four billion tenths of a second, which is 13 years.
pub fn StampEntry.read(text: Str) -> StampEntry? {
  stamp = try json.try_decode<StampEntry>(text)
  if is_edition(stamp.edition) and u32.of(stamp.time) is not none { stamp } else { none }
}

pub fn read_edition(text: Str) -> Int? {
  edition = try text.to_int()
  if is_edition(edition) { edition } else { none }
}

// It's the second of the yes where it can be, so that no edition from before the site's data was
// cleared is used again. If the clock is wrong, the worst is that a sleeping tab misses the yes.
pub fn next_edition(last: Int, now: Moment) -> Int {
  claim result > last

  if is_edition(now.seconds()) { max(last + 1, now.seconds()) } else { last + 1 }
}

// Four billion seconds last until 2106, and a larger number might not count on.
fn is_edition(number: Int) -> Bool { u32.of(number) is not none }

// Each revision is a finer tangle than the last, so there can't have been more than its score
// allows.
fn is_genuine(panel: Panel, procedure: Procedure) -> Bool {
  shot = panel.shot
  is_in_reach(shot.pose)
    and shot.run_up.all(is_in_reach)
    and shot.tick >= 0
    and shot.tangle == tangle.score(shot.pose)
    and 1 <= panel.revision <= shot.tangle + 1
    and procedure.is_shown_by(shot)
}

fn is_in_reach(pose: Pose) -> Bool {
  pose.points()
    .all(at => at.x.abs() <= F64(side_reach) and -F64(upward_reach) <= at.y <= F64(downward_reach))
}
