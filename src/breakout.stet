// Finds breakouts. A breakout gets logs to the mill before dusk by hauling and shoveling, so unlike
// a way in src/route, it may cross roads that are bare now.
import ./race { Load, Move, Race, carter_count, hours_per_day }

// A day is too short for a second delivery, so a breakout ends at its first.
pub data Breakout { logs: Load, hours: Int }

const no_breakout = Breakout { logs: 0, hours: 0 }

// Returns the breakout that brings the most logs, and then the quickest, of those that begin with
// this legal move. It has no logs if there's none.
pub fn best_from(race: Race, first: Move) -> Breakout {
  if first is :pack(_) | :rest { return no_breakout }
  var later = copy race
  outcome = later.play(first) catch _ { panic("only legal moves are tried") }
  if outcome is :hauled(haul) and haul.unloaded > 0 {
    return Breakout { logs: haul.unloaded, hours: 1 }
  }

  if race.hour() == hours_per_day { return no_breakout }

  // A Race only lets the mover move, so the other carters have to take their turns before this one
  // has another. They rest, since a breakout supposes that nobody else touches the snow.
  for _ in 1..carter_count {
    _ = later.play(:rest) catch _ { panic("resting is always legal") }
  }

  onward = later.legal_moves().map(next => best_from(later, next))
  best = onward.max_by(each => (each.logs, -each.hours)) else panic("resting is always legal")
  if best.logs == 0 { no_breakout } else { Breakout { ..best, hours: best.hours + 1 } }
}
