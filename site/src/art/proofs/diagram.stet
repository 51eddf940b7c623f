// Why the last resort is clear: every patch is high up, and at that size he's low down.
part of diagram

spec fn Patch.is_high(self) -> Bool {
  0.0 <= @center.x <= width
    and 0.0 <= @center.y <= 70.0
    and 0.0 <= @radius <= 20.0
    and 0.0 <= @stretch <= width
}

proof fn middle_is_clear(room: Room, circle: Circle) {
  require identical(room.feet, point(width / 2.0, ground)),
    identical(room.scale, 0.1),
    figure.is_near_feet(circle)
  require every patch in room.patches { patch.is_high() }

  claim room.holds(circle)

  center = room.feet + circle.center * room.scale
  prove every patch in room.patches { patch.distance_to(center) >= 4.0 } by {
    is_below(patch, center)
  }
}

proof fn is_below(patch: Patch, at: Point) {
  require patch.is_high(), 0.0 <= at.x <= width, 97.0 <= at.y <= height

  claim patch.distance_to(at) >= 4.0
}
