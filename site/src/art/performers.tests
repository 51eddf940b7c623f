import test_tabs { BrowserTab, TestColor, wait }
import ../helpers as page { open_paused, start_toward, street_color }
import ../rules/school { School }

with test_tabs

// Where each performer stands once the schools have arrived.
data Lineup {
  lead: Point,
  drummers: [Point; 6],
  flag_bearer: Point,
  baiana: Point,
  passista: Point,
}

const parrot_lineup = Lineup {
  lead: point(105, 377),
  drummers: [
    point(29, 339), point(77, 315), point(133, 315), point(181, 339), point(39, 391),
    point(171, 391),
  ],
  flag_bearer: point(140, 528),
  baiana: point(62, 588),
  passista: point(212, 588),
}

const pineapple_lineup = Lineup {
  lead: point(895, 572),
  drummers: [
    point(819, 534), point(867, 510), point(923, 510), point(971, 534), point(829, 586),
    point(961, 586),
  ],
  flag_bearer: point(858, 372),
  baiana: point(944, 398),
  passista: point(758, 432),
}

table lineup_of(school: School) -> Lineup {
  :parrot    => parrot_lineup
  :pineapple => pineapple_lineup
}

fn channels(color: Str) -> List<Int> {
  [1, 3, 5].map(at => color[at..at + 2].parse_digits(16) else panic("a color is written in hex"))
}

// Looks at a point on a performer who faces right. A passing ring may tint it by up to 35%.
fn shows(tab: BrowserTab, school: School, feet: Point, offset: Point, color: Str) -> Bool {
  pixel = street_color(tab, feet.x + offset.x * school.facing, feet.y + offset.y)
  (seen, plain, ring) =
    ([pixel.r, pixel.g, pixel.b], channels(color), channels(livery(school).main))
  for tint in 0..=35 {
    if [0, 1, 2].all(i => (plain[i] + (ring[i] - plain[i]) * tint / 100 - seen[i]).abs() <= 3) {
      return true
    }
  }

  false
}

// He dances and falls up by the floats, where he hides nobody and the tempos stay at 92 and 136.
fn open_parade() -> BrowserTab {
  tab = open_paused()
  tab.resize(1920, 1200)
  start_toward(tab, point(500, 335))
  tab
}

test "all twenty performers are on the canvas, in their own school's colors" {
  set_time_limit(120s)
  tab = open_parade()
  wait(15s)
  for school in School.all {
    Lineup { lead, drummers, flag_bearer, baiana, passista } = lineup_of(school)
    colors = livery(school)

    // A drummer is known by his face and the brim of his hat, and the lead by his drum's rim too.
    expect shows(tab, school, lead, point(0, -99), skins[0])
    expect shows(tab, school, lead, point(0, -9), colors.trim)
    for i, feet in drummers {
      expect shows(tab, school, feet, point(0, -85), skins[(i + 1) % 5])
      expect shows(tab, school, feet, point(0, -88), colors.trim)
    }

    for (feet, skin) in [(flag_bearer, skins[2]), (baiana, skins[3]), (passista, skins[4])] {
      // The solid edge of a ring can lie across one part of a face.
      expect [-104.0, -95.0].any(y => shows(tab, school, feet, point(0, y), skin))
    }

    for feet in [flag_bearer, baiana] {
      for color in [colors.pale, colors.main] {
        expect List
          .filled_by(8, i => point(F64(i) * 3.0, -25))
          .any(on_skirt => shows(tab, school, feet, on_skirt, color))
      }
    }

    for color in [colors.main, colors.trim] {
      expect List
        .filled_by(12, i => point(F64(i) * 3.0, -136))
        .any(on_fan => shows(tab, school, passista, on_fan, color))
    }

    for color in [colors.main, colors.pale, colors.deep] {
      expect List
        .filled_by(32, i => point(-60.0 - F64(i % 2) * 30.0, -65.0 - F64(i) * 2.5))
        .any(on_flag => shows(tab, school, flag_bearer, on_flag, color))
    }
  }
}

type Mallets = on_the_drum | in_the_air

fn mallets_of(tab: BrowserTab, school: School) -> List<Mallets> {
  Mallets.all.filter(mallets => sides.all(side => {
    head = if mallets == :on_the_drum { point(side * 10.0, -43) } else { point(side * 45.0, -122) }
    shows(tab, school, lineup_of(school).lead, head, white)
  }))
}

// This looks at the drummer who is nearest the middle of the street.
fn is_front_mallet_up(tab: BrowserTab, school: School) -> Bool {
  feet = lineup_of(school).drummers[if school == :parrot { 3 } else { 0 }]
  shows(tab, school, feet, point(28, -97.6), white)
}

// Whether all three dancers have a hand in the air, in front of them at 1, or behind at -1.
fn are_arms_up(tab: BrowserTab, school: School, side: F64) -> Bool {
  lineup = lineup_of(school)
  hand = point(side * 28.7, -32.2)
  shows(tab, school, lineup.flag_bearer, point(0, -82) + hand, skins[2])
    and shows(tab, school, lineup.baiana, point(0, -82) + hand, skins[3])
    and shows(tab, school, lineup.passista, point(-1.5, -86) + hand, skins[4])
}

test "the mallets land on their own school's beat, and its dancers change arms with each one" {
  set_time_limit(120s)
  tab = open_parade()

  // The Parrot has played 11.5 beats, and the Pineapple 17.
  wait(7500ms)
  expect mallets_of(tab, :parrot) == [:in_the_air]
  expect mallets_of(tab, :pineapple) == [:on_the_drum]
  expect is_front_mallet_up(tab, :parrot) and not is_front_mallet_up(tab, :pineapple)
  expect are_arms_up(tab, :pineapple, -1) and not are_arms_up(tab, :pineapple, 1)

  // Now it's 23 and 34.
  wait(7500ms)
  expect School.all.all(school => mallets_of(tab, school) == [:on_the_drum])
  expect not is_front_mallet_up(tab, :parrot)
  expect are_arms_up(tab, :parrot, -1) and not are_arms_up(tab, :parrot, 1)
  expect are_arms_up(tab, :pineapple, 1) and not are_arms_up(tab, :pineapple, -1)
}

test "in a break the drummers hold their mallets up, and the dancers keep the beat" {
  set_time_limit(120s)
  tab = open_parade()
  wait(11s)
  tab.press("w")
  wait(4s)
  expect School.all.all(school => mallets_of(tab, school) == [:in_the_air])
  expect School.all.all(school => is_front_mallet_up(tab, school))
  expect are_arms_up(tab, :parrot, -1) and are_arms_up(tab, :pineapple, 1)
}
