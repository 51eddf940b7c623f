// An incident report's findings: what was responsible for which parts of a pose, and what the
// floats were doing.
import ./anatomy { Part }
import ./nerves { Nerves }
import ./official { Official, watcher_of }
import ./pulse { Touch }
import ./school { School }
import ./signal { Signal }
import ./traffic { Traffic }

// A part that was still his own is on `duty`.
pub type Cause = duty | pulse(Touch) | whistle(Signal)

pub data Finding { cause: Cause, parts: List<Part> }

pub fn of(nerves: Nerves, official: Official? = none) -> List<Finding> {
  var findings = List<Finding>()
  for part in Part.all {
    cause = cause_of(part, nerves, official)
    match findings.find_where(finding => finding.cause == cause) {
      some(i) => findings[i].parts.push(part)
      none => findings.push(Finding { cause, parts: [part] })
    }
  }

  findings
}

// A pulse may have reached an arm that's giving an official signal, but it didn't move it.
fn cause_of(part: Part, nerves: Nerves, official: Official?) -> Cause {
  if official is some(signals) and watcher_of(part) is some(school) {
    return :whistle(signals.signal(school))
  }

  if nerves.hold_on(part) is some(hold) { :pulse(hold.touch) } else { :duty }
}

pub fn Finding.school(self) -> School? {
  if @cause is :pulse(touch) { some(touch.beat.school) } else { none }
}

pub fn Finding.subject(self) -> Text { @parts.map(part => part.title.lower_ascii()).join(", ") }

pub fn Finding.explanation(self) -> Text {
  match @cause {
    :duty => "Still on duty."
    :pulse(touch) => "{touch.beat.school.title} pulse no. {touch.beat.number}, which entered by the {touch.limb.tip_name}."
    :whistle(signal) => "Holding the signal to {order_of(signal)}, which the whistle made official."
  }
}

table order_of(signal: Signal) -> Str {
  :advance => "advance"
  :wait    => "wait"
  :back_up => "reverse"
}

// What a float did in the latest tick.
pub fn doing(traffic: Traffic, school: School) -> Str {
  truck = traffic.truck(school)
  if traffic.is_cleared() { return "going round the block" }
  if truck.is_through() { return "through the intersection" }
  match truck.signal {
    :advance => if truck.has_moved { "advancing" } else { "trying to advance" }
    :wait => "waiting"
    :back_up => if truck.has_moved { "reversing" } else { "trying to reverse" }
  }
}
