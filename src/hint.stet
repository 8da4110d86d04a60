// Which moves are remarked on. That's only to tell the player, and no rival's choice rests on it.
import ./hunch { Hunch, Percent }
import ./weather { Night, Side }

// A move has to raise the chance of a wind by this much to be remarked on.
const remarkable_rise = 0.08

pub data Rumor { night: Night, side: Side, percent: Percent }

// Returns the side that the night's wind is thought likeliest to come from, if a move has just
// raised its chance by enough to remark on.
pub fn rumor_from(before: Hunch, after: Hunch, night: Night) -> Rumor? {
  side = try Side.all.max_by(side => after.side_chance(night, side))
  chance = after.side_chance(night, side)
  if chance - before.side_chance(night, side) < remarkable_rise { return none }
  Rumor { night, side, percent: after.side_percent(night, side) }
}

// A move that started a rumor about its own carter's night. `line` is how the move was told.
pub data Hint { day: Int, hour: Int, side: Side, line: Text }
