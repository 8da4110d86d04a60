// The ways that a session may go, step by step. It's only for proofs, and none of it is built.
//
// Every Session is proved to have such a history. So whatever its code does, the talk is built from
// moves and past winds alone, and a rival's move from that talk, the rival's own View and its
// own last choice. `undo` goes back to an earlier Session, whose history doesn't have the steps
// that were taken back.
import ./game { Game }
import ./hint { Hint, rumor_from }
import ./hunch { Hunch }
import ./race { Carter, Move, Race, has_played, is_allowed }
import ./rival { Rivals, has_chosen }
import ./snow { has_melted }
import ./valley { Road }
import ./weather { Night, Wind }

pub type Event = move(Move) | night(Night, Wind)

// All that decides how a race goes on, apart from the player's moves.
pub data State { game: Game, talk: Hunch, rivals: Rivals }

pub data Step { before: State, event: Event }

// These steps lead from the start of a week, when nobody has packed, heard or begun anything, to
// this state.
pub spec fn leads_to(steps: [Step], state: State) -> Bool {
  if steps.is_empty() {
    snow = state.game.race.snow
    return state.game.race == Race(snow)
      and not snow.packed.has(true)
      and identical(state.talk, Hunch())
      and state.rivals.remember_nothing()
  }

  last = steps[steps.size - 1]
  leads_to(steps[..steps.size - 1], last.before) and follows_rules(last, state)
}

// The step follows the rules, and leaves this state.
spec fn follows_rules(step: Step, after: State) -> Bool {
  State { game, talk, rivals } = step.before
  race = game.race
  mover = race.mover()
  after.game.is_same_week(game) and match step.event {
    :move(move) => is_allowed(race, move)
      and has_played(race, after.game.race, move)
      and identical(after.talk, rival.read_move(talk, race, game.secret_nights[Int(mover)], move))
      and if mover == :you {
        after.rivals == rivals
      } else {
        has_chosen(rivals, after.rivals, game.view(mover), talk, move)
      }
    :night(night, wind) => race.is_dusk()
      and night == race.past_winds.size + 1
      and after.game.race.past_winds == race.past_winds + [wind]
      and has_melted(race.snow, after.game.race.snow, wind)
      and after.game.race.sleds == race.sleds
      and after.game.race.turns_today == 0
      and after.rivals == rivals
      and identical(after.talk, talk.given(night, wind))
  }
}

// The hint has the day, hour and side of the carter's last move that started a rumor about their
// own night, and is none if no move has.
pub spec fn is_last_hint(steps: [Step], carter: Carter, hint: Hint?) -> Bool {
  last = steps.last() else return hint is none
  State { game, talk, .. } = last.before
  race = game.race
  night = game.secret_nights[Int(carter)]
  if last.event is :move(move)
      and race.mover() == carter
      and rumor_from(talk, rival.read_move(talk, race, night, move), night) is some(rumor) {
    return hint is some(told)
      and told.day == race.past_winds.size + 1
      and told.hour == race.turns_today / 4 + 1
      and told.side == rumor.side
  }

  is_last_hint(steps[..steps.size - 1], carter, hint)
}

// `later` goes on from `earlier` with this move in this game, and then with nothing that the player
// has a say in.
pub spec fn is_played_next(earlier: [Step], later: [Step], game: Game, move: Move) -> Bool {
  earlier.size < later.size
    and earlier.is_prefix_of(later)
    and later[earlier.size].before.game == game
    and later[earlier.size].event == :move(move)
    and is_unprompted(later[..earlier.size + 1], later)
}

// `later` goes on from `earlier`, and only passes a turn of the player's if there's no way out.
pub spec fn is_unprompted(earlier: [Step], later: [Step]) -> Bool {
  earlier.is_prefix_of(later) and every at in earlier.size..later.size {
    race = later[at].before.game.race
    if later[at].event is :move(_) and race.mover() == :you {
      every road: Road { not is_allowed(race, :haul(road)) }
    }
  }
}
