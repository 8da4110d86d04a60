// The ways that a session may go, step by step. It's only for proofs, and none of it is built.
//
// Every Session is proved to have such a history. So whatever its code does, the talk is built from
// moves and past winds alone, and a rival's move from that talk, the rival's own View and its
// own last choice. `undo` goes back to an earlier Session, whose history doesn't have the steps
// that were taken back.
import ./game { Game }
import ./hunch { Hunch }
import ./race { Carter, Move, Race, carter_count, has_played, is_allowed }
import ./rival { Choice, Hint }
import ./snow { has_melted }
import ./valley { Road }
import ./weather { Night, Wind }

pub type Event = move(Move) | night(Night, Wind)

// An event, with the game, the talk and who was in a breakout, as they were just before it.
pub data Step { game: Game, talk: Hunch, are_in_breakout: [Bool; carter_count], event: Event }

// These steps lead from the start of a week, when nobody has packed, heard or begun anything,
// to this state.
pub spec fn leads_to(
  steps: [Step],
  game: Game,
  talk: Hunch,
  are_in_breakout: [Bool; carter_count],
) -> Bool {
  if steps.is_empty() {
    snow = game.race.snow
    return game.race == Race(snow)
      and not snow.packed.has(true)
      and identical(talk, Hunch())
      and not are_in_breakout.has(true)
  }

  last = steps[steps.size - 1]
  leads_to(steps[..steps.size - 1], last.game, last.talk, last.are_in_breakout)
    and is_fair(last, game, talk, are_in_breakout)
}

// The step follows the rules, and leaves this state.
spec fn is_fair(
  step: Step,
  game: Game,
  talk: Hunch,
  are_in_breakout: [Bool; carter_count],
) -> Bool {
  before = step.game.race
  mover = before.mover()
  game.is_same_week(step.game) and match step.event {
    :move(move) => is_allowed(before, move)
      and has_played(before, game.race, move)
      and (mover == :you
        or Choice { move, is_in_breakout: are_in_breakout[Int(mover)] }
          == rival.choose(step.game.view(mover), step.talk, step.are_in_breakout[Int(mover)]))
      and every at in 0..carter_count {
        at == Int(mover) or are_in_breakout[at] == step.are_in_breakout[at]
      }
      and identical(talk, rival.read_move(step.talk, before, game.secret_nights[Int(mover)], move))
    :night(night, wind) => before.is_dusk()
      and night == before.past_winds.size + 1
      and game.race.past_winds == before.past_winds + [wind]
      and has_melted(before.snow, game.race.snow, wind)
      and game.race.sleds == before.sleds
      and game.race.turns_today == 0
      and are_in_breakout == step.are_in_breakout
      and identical(talk, step.talk.given(night, wind))
  }
}

// The hint has the day, hour and side of the carter's last move that started a rumor about their
// own night, and is none if no move has.
pub spec fn is_last_hint(steps: [Step], carter: Carter, hint: Hint?) -> Bool {
  last = steps.last() else return hint is none
  race = last.game.race
  night = last.game.secret_nights[Int(carter)]
  if last.event is :move(move)
      and race.mover() == carter
      and rival.rumor(last.talk, rival.read_move(last.talk, race, night, move), night)
        is some(rumor) {
    return hint is some(told)
      and told.day == race.past_winds.size + 1
      and told.hour == race.turns_today / 4 + 1
      and told.side == rumor.side
  }

  is_last_hint(steps[..steps.size - 1], carter, hint)
}

// `later` goes on from `earlier` with this move in this game, and then with nothing that the player
// has a say in.
pub spec fn is_played_next(earlier: [Step], later: [Step], game: Game, move: Move) -> Bool {
  earlier.size < later.size
    and earlier.is_prefix_of(later)
    and later[earlier.size].game == game
    and later[earlier.size].event == :move(move)
    and is_unprompted(later[..earlier.size + 1], later)
}

// `later` goes on from `earlier`, and only passes a turn of the player's if there's no way out.
pub spec fn is_unprompted(earlier: [Step], later: [Step]) -> Bool {
  earlier.is_prefix_of(later) and every at in earlier.size..later.size {
    race = later[at].game.race
    if later[at].event is :move(_) and race.mover() == :you {
      every road: Road { not is_allowed(race, :haul(road)) }
    }
  }
}
