// An incident report's findings: which pulse was responsible for which parts of a pose.
import ./anatomy { Part }
import ./nerves { Nerves }
import ./pulse { Touch }

// There is no cause for the parts that were still his own.
pub data Finding { cause: Touch?, parts: List<Part> }

pub fn of(nerves: Nerves) -> List<Finding> {
  var findings = List<Finding>()
  for part in Part.all {
    cause = nerves.hold_on(part)?.touch
    match findings.find_where(finding => finding.cause == cause) {
      some(i) => findings[i].parts.push(part)
      none => findings.push(Finding { cause, parts: [part] })
    }
  }

  findings
}

pub fn Finding.subject(self) -> Text { @parts.map(part => part.title.lower_ascii()).join(", ") }

pub fn Finding.explanation(self) -> Text {
  touch = @cause else return "Still on duty."
  "{touch.beat.school.title} pulse no. {touch.beat.number}, which entered by the {touch.limb.tip_name}."
}
