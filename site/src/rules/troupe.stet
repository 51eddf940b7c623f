// Where the drummers and dancers stand. The warden can't put them off: a dancer glides out of his
// way, and a drummer plays on.
import math { pi }
import ./point { Point, point }
import ./pose { downward_reach }
import ./school { School }
import ./street

const entrance_seconds = 3.0

// A dancer keeps beyond his widest kick, this far from the next dancer, and her face in the
// picture.
const elbow_room = 180.0
const spacing = 56.0
const least_margin = 15.0

// She is a little quicker than he is.
const top_pace = 3.0

// From a dancer's feet up to the top of her face, at most.
const face_height = 112.0

// A passista dances in feathers, and a baiana spins in a hooped skirt.
pub type Role = lead_drummer | drummer | passista | baiana | flag_bearer

pub data Performer { school: School, role: Role, number: Int, feet: Point }

// From the lead drummer's feet to the middle of the big drum.
pub const big_drum_at = point(0, -42)

const ranks: List<Point> = [
  point(-76, 4), point(-28, -20), point(28, -20), point(76, 4), point(-66, 56), point(66, 56),
]

fn dancers(school: School) -> [(Role, Point); 3] {
  match school {
    :parrot => [
      (:flag_bearer, point(140, 528)), (:baiana, point(62, 588)), (:passista, point(212, 588)),
    ]
    :pineapple => [
      (:flag_bearer, point(858, 372)), (:baiana, point(944, 398)), (:passista, point(758, 432)),
    ]
  }
}

// How far each dancer has glided to the right of her place.
pub type Sidesteps { of: [[F64; 3]; 2] = [[0.0; 3]; 2] }

pub fn Sidesteps.new() -> Sidesteps { Sidesteps {} }

pub fn Sidesteps.tick(edit self, warden: Point) {
  for school in School.all {
    for i, wanted in sidesteps_for(school, warden) {
      edit step = @of[Int(school)][i]
      step += ((wanted - step) * 0.1).clamp(-top_pace, top_pace)
    }
  }
}

// Those who have room between him and their own end of the street close up there, and the others
// go round behind him to his other side. They keep their order, with the baiana outermost.
fn sidesteps_for(school: School, warden: Point) -> [F64; 3] {
  places = dancers(school)
  var steps = [0.0; 3]
  if places.all(((_, place)) => warden.y + F64(downward_reach) < place.y - face_height) {
    return steps
  }

  him = from_own_end(school, warden)
  outside = max(him - elbow_room, least_margin)
  last_outside = ((outside - least_margin) / spacing).floor().to_int_clamped(0, 2)
  for rank, i in [1, 0, 2] {
    place = from_own_end(school, places[i].1)
    wanted = if rank <= last_outside {
      min(place, outside - F64(last_outside - rank) * spacing)
    } else {
      max(place, him + elbow_room + F64(rank - last_outside - 1) * spacing)
    }

    steps[i] = (wanted - place) * school.facing
  }

  steps
}

fn from_own_end(school: School, at: Point) -> F64 {
  if school == :parrot { at.x } else { street.width - at.x }
}

pub fn members(school: School, seconds: F64, sidesteps: Sidesteps) -> List<Performer> {
  // Nobody drops out or defects, and the big drum is always where the rings start.
  claim result.size == 10 and every member in result { member.school == school }
  claim result[0].role == :lead_drummer and every i in 1..7 { result[i].role == :drummer }
  claim result[7].role == :flag_bearer and result[8].role == :baiana and result[9].role == :passista
  claim result[0].feet + big_drum_at == street.drums_of(school)

  // Wherever he stands, he moves no drummer, and moves a dancer only sideways.
  claim every i, offset in ranks {
    identical(result[1 + i].feet, street.drums_of(school) + offset + lag_at(school, seconds) * 0.4)
  }

  claim every i, dancer in dancers(school) { result[7 + i].feet.y == dancer.1.y }

  lead = street.drums_of(school) - big_drum_at
  var troupe: List<Performer> = [Performer { school, role: :lead_drummer, number: 0, feet: lead }]

  lag = lag_at(school, seconds)
  for offset in ranks {
    feet = street.drums_of(school) + offset + lag * 0.4
    troupe.push(Performer { school, role: :drummer, number: troupe.size, feet })
  }

  spec drummers = troupe
  for done, (role, place) in dancers(school) {
    invariant troupe.size == 7 + done and identical(troupe[..7], drummers[..])
    invariant every i in 0..done {
      troupe[7 + i].role == dancers(school)[i].0 and troupe[7 + i].feet.y == dancers(school)[i].1.y
    }

    troupe.push(Performer {
      school,
      role,
      number: troupe.size,
      feet: point(place.x + lag.x + sidesteps.of[Int(school)][done], place.y),
    })
  }

  troupe
}

// The big drum gets there first, and the others follow it in from their end of the street.
fn lag_at(school: School, seconds: F64) -> Point {
  point(-320.0 * school.facing * max(1.0 - seconds / entrance_seconds, 0.0).powi(3), 0)
}

// How high a drummer's mallet is, from 0 on the drum to 1, when `count` beats have been played.
pub fn mallet_height(count: F64) -> F64 { (count * pi).sin().abs() }
