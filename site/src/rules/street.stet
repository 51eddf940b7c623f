// Where things stand in the picture.
import ./point { Point, point }
import ./school { School }

pub const width = 1000.0
pub const height = 600.0

// One drum section is up the street and the other is down it. From the middle, that puts a hand
// nearest to one and a foot nearest to the other, which is what splits him at the waist.
pub fn drums_of(school: School) -> Point {
  match school {
    :parrot => point(105, 335)
    :pineapple => point(895, 530)
  }
}

// The roundel that's painted on the road, midway between the schools.
pub const middle = point(500, 505)
pub const roundel_radius = point(125, 72)

pub fn is_midway(feet: Point) -> Bool {
  // It's the ellipse that's painted, give or take a tenth of a unit.
  spec across = (feet.x - 500.0) / 125.0
  spec down = (feet.y - 505.0) / 72.0
  claim if feet.is_inside(1000.0) {
    if result {
      across * across + down * down <= 1.001
    } else {
      across * across + down * down >= 0.999
    }
  }

  offset = feet - middle
  point(offset.x / roundel_radius.x, offset.y / roundel_radius.y).length() <= 1.0
}

expect is_midway(point(620, 505)) and is_midway(point(500, 435))
expect not is_midway(point(630, 505)) and not is_midway(point(600, 565))
