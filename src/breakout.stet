// Finds ways to get logs to the mill before dusk by hauling and shoveling, as the snow lies.
import ./race { Load, Move, Race, carter_count, hours_per_day }

// A day is too short for a second delivery, so a way ends at its first.
pub data Way { logs: Load, hours: Int }

const no_way = Way { logs: 0, hours: 0 }

// Returns the way that brings the most logs, and then the quickest, of those that begin with this
// legal move. It has no logs if there's none.
pub fn best_way(race: Race, first: Move) -> Way {
  if first is :pack(_) | :rest { return no_way }
  var later = copy race
  outcome = later.play(first) catch _ { panic("only legal moves are tried") }
  if outcome is :hauled(haul) and haul.unloaded > 0 { return Way { logs: haul.unloaded, hours: 1 } }
  if race.hour() == hours_per_day { return no_way }

  for _ in 1..carter_count {
    _ = later.play(:rest) catch _ { panic("resting is always legal") }
  }

  onward = later.legal_moves().map(next => best_way(later, next))
  best = onward.max_by(way => (way.logs, -way.hours)) else panic("resting is always legal")
  if best.logs == 0 { no_way } else { Way { ..best, hours: best.hours + 1 } }
}
