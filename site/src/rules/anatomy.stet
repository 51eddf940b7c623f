// The parts of the warden, and how they're joined. Left and right are as seen on the screen.
import json { Json }

pub table Part    | title: Str {
  head            | "Head"
  shoulders       | "Shoulders"
  hips            | "Hips"
  left_upper_arm  | "Left upper arm"
  left_forearm    | "Left forearm"
  right_upper_arm | "Right upper arm"
  right_forearm   | "Right forearm"
  left_thigh      | "Left thigh"
  left_shin       | "Left shin"
  right_thigh     | "Right thigh"
  right_shin      | "Right shin"
}

pub const part_count = 11
expect Part.all.size == part_count

// `outward` is the direction along x that leads away from his body.
pub table Limb | outer: Part    | inner: Part      | root: Part | outward: F64 | tip_name: Str {
  left_arm     | :left_forearm  | :left_upper_arm  | :shoulders | -1.0         | "left hand"
  right_arm    | :right_forearm | :right_upper_arm | :shoulders | 1.0          | "right hand"
  left_leg     | :left_shin     | :left_thigh      | :hips      | -1.0         | "left foot"
  right_leg    | :right_shin    | :right_thigh     | :hips      | 1.0          | "right foot"
}

pub Limb is Json

// How many joints lie between the end of a limb and a part.
pub fn depth(entry: Limb, part: Part) -> Int {
  claim 0 <= result <= deepest
  claim (result == 0) == (part == entry.outer)

  if part == entry.outer { return 0 }
  if part == entry.inner { return 1 }
  (root, joints) = attachment(part)
  (if root == entry.root { 2 } else { 3 }) + joints
}

pub const deepest = 5

// The part that a pulse from the end of a limb passes just before it gets to this one.
pub fn part_before(entry: Limb, part: Part) -> Part? {
  claim (result is none) == (part == entry.outer)
  claim if result is some(other) {
    (hangs_from(part, other) or hangs_from(other, part))
      and depth(entry, other) == depth(entry, part) - 1
  }

  if part == entry.outer { return none }
  if part == entry.inner { return entry.outer }
  if part == entry.root { return entry.inner }
  for limb in Limb.all {
    if part == limb.outer { return limb.inner }
    if part == limb.inner { return limb.root }
  }

  if part == :head { Part.shoulders } else { entry.root }
}

// The half of the trunk that a part hangs from, and how many joints from it the part is.
table attachment(part: Part) -> (Part, Int) {
  :shoulders                                   => (:shoulders, 0)
  :head or :left_upper_arm or :right_upper_arm => (:shoulders, 1)
  :left_forearm or :right_forearm              => (:shoulders, 2)
  :hips                                        => (:hips, 0)
  :left_thigh or :right_thigh                  => (:hips, 1)
  :left_shin or :right_shin                    => (:hips, 2)
}

spec fn hangs_from(part: Part, other: Part) -> Bool {
  (other == :shoulders and part is :head | :hips) or any limb: Limb {
    (part, other) == (limb.outer, limb.inner) or (part, other) == (limb.inner, limb.root)
  }
}

// Going through him in order of depth never jumps a gap.
claim every entry: Limb {
  every part: Part {
    part == entry.outer or any other: Part {
      (hangs_from(part, other) or hangs_from(other, part))
        and depth(entry, other) == depth(entry, part) - 1
    }
  }
}
