// Where the drummers and dancers stand. The warden can't put them off: a dancer glides out of his
// way, and a drummer plays on.
import math { pi }
import ./point { Point, point }
import ./school { School }
import ./street

const entrance_seconds = 3.0
const elbow_room = 130.0

// A passista dances in feathers, and a baiana spins in a hooped skirt.
pub type Role = lead_drummer | drummer | passista | baiana | flag_bearer

pub data Performer { school: School, role: Role, number: Int, feet: Point }

// From the lead drummer's feet to the middle of the big drum.
pub const big_drum_at = point(0, -42)

const ranks: List<Point> = [
  point(-76, 4), point(-28, -20), point(28, -20), point(76, 4), point(-66, 56), point(66, 56),
]

fn dancers(school: School) -> [(Role, Point); 3] {
  match school {
    :parrot => [
      (:flag_bearer, point(140, 528)), (:baiana, point(62, 588)), (:passista, point(212, 588)),
    ]
    :pineapple => [
      (:flag_bearer, point(858, 372)), (:baiana, point(944, 398)), (:passista, point(758, 432)),
    ]
  }
}

pub fn members(school: School, seconds: F64, warden: Point) -> List<Performer> {
  lead = street.drums_of(school) - big_drum_at
  var troupe: List<Performer> = [Performer { school, role: :lead_drummer, number: 0, feet: lead }]

  // The big drum gets there first, and the others follow it in from their end of the street.
  lag = point(-320.0 * school.facing * max(1.0 - seconds / entrance_seconds, 0.0).powi(3), 0)
  for offset in ranks {
    feet = street.drums_of(school) + offset + lag * 0.4
    troupe.push(Performer { school, role: :drummer, number: troupe.size, feet })
  }

  for (role, place) in dancers(school) {
    troupe.push(Performer {
      school,
      role,
      number: troupe.size,
      feet: giving_way(place + lag, warden),
    })
  }

  troupe
}

fn giving_way(place: Point, warden: Point) -> Point {
  crowding = max(1.0 - place.distance_to(warden) / elbow_room, 0.0)
  place + point(((place.x - warden.x) / 25.0).tanh() * crowding * 80.0, 0)
}

// How high a drummer's mallet is, from 0 on the drum to 1, when `count` beats have been played.
pub fn mallet_height(count: F64) -> F64 { (count * pi).sin().abs() }
