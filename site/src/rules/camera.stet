// Decides when a picture is taken, and for which panel. It goes only by what it has seen itself.
import ./procedure { Procedure, procedure_count }
import ./snapshot { Snapshot }
import ./ticks { ticks_per_second }

// The camera rests between pictures, so that each one can be enjoyed.
const rest_ticks = 3 * ticks_per_second

// A tangle has to be this much finer than another to replace it.
const margin = 8

pub type Camera {
  finest: [Int?; procedure_count] = [none; procedure_count],
  ready_at: Int = 0,
  last_tangle: Int = 0,
  is_tangle_rising: Bool = false,
}

pub fn Camera.new() -> Camera { Camera {} }

pub spec fn Camera.has_taken(self, procedure: Procedure) -> Bool {
  @finest[Int(procedure)] is not none
}

pub fn is_clearly_finer(shot: Snapshot, tangle: Int) -> Bool { shot.tangle >= tangle + margin }

// Returns the procedure that it takes this picture for, if any.
pub fn Camera.watch(edit self, shot: Snapshot) -> Procedure? {
  claim if result is some(taken) { taken.is_shown_by(shot) }
  claim every procedure: Procedure {
    @has_taken(procedure) == ((old self).has_taken(procedure) or result == procedure)
  }

  // A fleeting moment always gets a first picture, though another may be ahead of its own.
  claim every fleeting: Procedure {
    if fleeting.is_fleeting()
        and fleeting.is_shown_by(shot)
        and not (old self).has_taken(fleeting) {
      result is some(taken) and not (old self).has_taken(taken)
    }
  }

  // The moment to catch is the top of a fling, just as he starts to untangle.
  is_peak = @is_tangle_rising and shot.tangle < @last_tangle
  if shot.tangle != @last_tangle { @is_tangle_rising = shot.tangle > @last_tangle }
  @last_tangle = shot.tangle

  procedure = try @choose(shot, is_peak and shot.tick >= @ready_at)
  @finest[Int(procedure)] = shot.tangle
  @ready_at = shot.tick + rest_ticks
  procedure
}

// A first picture comes before a revision.
fn Camera.choose(self, shot: Snapshot, is_good_moment: Bool) -> Procedure? {
  var to_revise: Procedure? = none
  for procedure in Procedure.all {
    if @finest[Int(procedure)] is some(tangle) {
      is_finer = is_clearly_finer(shot, tangle)
      if is_good_moment and is_finer and procedure.is_shown_by(shot) { to_revise = procedure }
    } else if (is_good_moment or procedure.is_fleeting() or procedure.is_posed_for(shot))
        and procedure.is_shown_by(shot) {
      return procedure
    }
  }

  to_revise
}
