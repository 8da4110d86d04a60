// One sitting of the game: it takes the player's lines, runs the rivals and the nights, and returns
// the lines to print.
part foresight, hindsight, insight, secrecy, stranding

import ./board
import ./command
import ./game { Game, View }
import ./hint { Hint, rumor_from }
import ./history { State, Step, is_last_hint, is_played_next, is_unprompted, leads_to }
import ./hunch { Hunch }
import ./morning
import ./outlook
import ./race { Carter, Move, Race, carter_count, has_only_bare_roads, is_allowed, turns_had }
import ./rival { Rivals }
import ./route
import ./story
import ./valley { Place }
import ./weather { Forecast, Night, Wind, night_count }

pub type Session {
  game: Game,
  talk: Hunch,  // This is built from moves and past nights alone, and all the rivals share it.
  rivals: Rivals = Rivals(),
  last_hints: [Hint?; carter_count] = [none; carter_count],
  has_quit: Bool = false,
  before_last_move: Frozen<Session>? = none,  // This is where the player made that move.
  steps: ProofOnly<List<Step>> = proof_only([]),
}
  // The rivals know only their own forecast and what they can infer from moves, and they use both.
  claim leads_to(@steps, @state())

  // The hints come from those same moves.
  claim every carter: Carter { is_last_hint(@steps, carter, @last_hints[Int(carter)]) }

  // The talk never rules out the winds that will blow.
  claim @talk.admits(@game.week())

  // Undo only leads back through this same week, to a turn of the player's.
  claim if @before_last_move is some(earlier) {
    earlier.game.is_same_week(@game)
      and earlier.value.is_players_turn()
      and earlier.game.race.past_winds.size <= @game.race.past_winds.size
  }

  // The week that was dealt is the one that's played, even before its history has a first step.
  claim every method { @game.is_same_week(old @game) }

pub fn Session.new(seed: Int) -> Session {
  claim result.is_players_turn() and not result.is_finished()
  claim result.before_last_move is none

  Session { game: Game.deal(seed), talk: Hunch() }
}

spec fn Session.state(self) -> State { State { game: @game, talk: @talk, rivals: @rivals } }

pub spec fn Session.is_players_turn(self) -> Bool {
  not @game.race.is_dusk() and @game.race.mover() == :you
}

pub fn Session.is_finished(self) -> Bool {
  // Only quitting ends a session before everyone has had their last turn.
  claim result == (@has_quit or every carter: Carter { turns_had(@game.race, carter) == 28 })

  @has_quit or @game.race.is_over()
}

// Returns what to show before the player's move.
pub fn Session.look(self) -> List<Text> {
  view = @game.view(:you)
  prompt = story.prompt(view.race)
  board.draw(view, @game.secret_nights) + outlook.warning(view, @talk) + [prompt]
}

pub fn Session.answer(edit self, line: Str) -> List<Text> {
  // What the player types only ever moves the player's own carter.
  proved require @is_players_turn()

  claim @is_finished() or @is_players_turn()

  // What each kind of line does. A move or an `undo` is answered with the board on which the player
  // is asked again, and a question gets its answer and nothing more.
  claim if command.parse(line, (old @game.race).sled(:you).place) returns order {
    match order {
      :play(move) if is_allowed(old @game.race, move) => has_taken_turn(old self, self, move)
        and (@is_finished() or result.last_items(@look().size) == @look())
      :undo if (old self).may_undo() =>
        has_gone_back(old self, self) and result.size >= 2 and result[2..] == @look()
      :weather => identical(self, old self) and result == (old self).weather()
      :dawn(supposed) => identical(self, old self) and result == (old self).dawn(supposed)
      :quit => identical(self, Session { ..old self, has_quit: true })
      :play(_) | :undo | :look | :help => identical(self, old self)
    }
  } else {
    identical(self, old self)
  }

  here = @game.race.sled(:you).place
  order = command.parse(line, here) catch mistake { return [story.mistake(mistake, here)] }
  match order {
    :play(move) => @take_turn(move)
    :undo => @undo()
    :weather => @weather()
    :dawn(supposed) => @dawn(supposed)
    :look => @look()
    :help => story.rules()
    :quit => @quit()
  }
}

// The move was played as it was typed, and the session before it is kept. No more of the player's
// turns have passed, unless this was a rest while they were stranded.
spec fn has_taken_turn(before: Session, after: Session, move: Move) -> Bool {
  race = before.game.race
  is_played_next(before.steps, after.steps, before.game, move)
    and after.before_last_move is some(earlier)
    and identical(earlier.value, before)
    and after.has_quit == before.has_quit
    and (turns_had(after.game.race, :you) == turns_had(race, :you) + 1
      or (has_only_bare_roads(race, :you) and move == :rest))
}

spec fn Session.may_undo(self) -> Bool {
  @before_last_move is some(earlier) and @knew_every_wind_since(earlier.value)
}

// All is as it was when the player typed their last move.
spec fn has_gone_back(before: Session, after: Session) -> Bool {
  before.before_last_move is some(earlier)
    and identical(after, Session { ..earlier.value, has_quit: before.has_quit })
}

// Makes the player's move, and goes on until they're asked again or the race is over.
fn Session.take_turn(edit self, move: Move) -> List<Text> {
  proved require @is_players_turn()

  before = Frozen.of(self)
  var lines = @play(:yours(move)) catch refusal { return [story.refusal(refusal)] }
  @before_last_move = before
  if rumor_from(before.talk, @talk, @game.secret_night(:you)) is some(rumor) {
    lines.push(story.rumor(rumor))
  }

  lines + @play_until_player_is_asked(was_stranded: before.game.race.is_stranded(:you))
}

fn Session.weather(self) -> List<Text> {
  outlook.weather(@game.view(:you), @game.secret_nights, @talk, @last_hints)
}

// The move is tried on a copy of the race, and nobody reads it. That leaves the player's odds
// right, since a move only bears on its own carter's night, and they're sure of that one.
fn Session.dawn(self, supposed: Move?) -> List<Text> {
  var view = @game.view(:you)
  if supposed is some(move) {
    _ = view.race.play(move) catch refusal { return [story.refusal(refusal)] }
  }

  outlook.dawn(view, @talk)
}

// Whether the player knew the wind of each night that has passed since `earlier`. They were told
// one, and the last night has the only wind that's left.
fn Session.knew_every_wind_since(self, earlier: Session) -> Bool {
  claim result == every night in earlier.game.race.day()..@game.race.day() {
    night == @game.secret_nights[Int(Carter.you)] or night == 6
  }

  for night in earlier.game.race.day()..@game.race.day() {
    if night != @game.secret_night(:you) and night != night_count { return false }
  }

  true
}

fn Session.undo(edit self) -> List<Text> {
  earlier = copy @before_last_move else return ["There's no move to take back."]

  // Going back can't make the player forget a wind, which is a rival's secret or narrows them down.
  if not @knew_every_wind_since(earlier.value) {
    return ["You can't take back that move, since you've seen a wind that you didn't know."]
  }

  self = Session { ..earlier.into_owned(), has_quit: @has_quit }
  ["You take back your last move.", ""] + @look()
}

fn Session.quit(edit self) -> List<Text> {
  @has_quit = true
  ["You unhitch your horse and walk home."]
}

// The player says what their move is. A rival's is chosen as it's played, so no caller has a say.
type Turn = yours(Move) | theirs

// Makes the mover's move, and lets everyone read it. A refused move isn't seen.
fn Session.play(edit self, turn: Turn) -> List<Text> {
  proved require (turn is :yours(_)) == (@game.race.mover() == :you)

  claim if succeeds {
    turns_had(@game.race, :you)
      == turns_had(old @game.race, :you) + if (old @game.race).mover() == :you { 1 } else { 0 }
  }

  // A new hint has the line that's printed.
  claim every at, last in @last_hints {
    last == old @last_hints[at] or (succeeds and last is some(hint) and result == [hint.line])
  }

  spec state = @state()
  before = copy @game.race
  carter = before.mover()
  move = match turn {
    :yours(typed) => typed
    :theirs => @rivals.choose(@game.view(carter), @talk)
  }

  night = @game.secret_night(carter)
  outcome = @game.play(move)
  is_detour = move is :haul(road) and route.is_detour(before, road)
  line = story.turn(carter, outcome, is_detour, before.snow)
  talk = rival.read_move(@talk, before, night, move)
  if rumor_from(@talk, talk, night) is some(rumor) {
    @last_hints[Int(carter)] = Hint {
      day: before.day(),
      hour: before.hour(),
      side: rumor.side,
      line,
    }
  }

  @talk = talk
  @steps = proof_only(@steps + [Step { before: state, event: :move(move) }])
  [line]
}

spec fn Session.tonights_wind(self) -> Wind { @game.week().order()[@game.race.past_winds.size] }

fn Session.pass_night(edit self) -> List<Text> {
  claim @game.race.past_winds == old @game.race.past_winds + [(old self).tonights_wind()]
  claim @game.race.snow == morning.melted(old @game.race.snow, (old self).tonights_wind())

  night = Night(@game.race.day())
  dusk = copy @game.race.snow
  spec step = Step { before: @state(), event: :night(night, @tonights_wind()) }
  wind = @game.pass_night()
  @steps = proof_only(@steps + [step])
  @talk = @talk.given(night, wind)
  story.night(night, wind, dusk, @game.race.snow)
}

// `was_stranded` is of the turn that the player has just taken. A player who's newly stranded has
// only one move, but is asked all the same, since they may want to take back the one before.
fn Session.play_until_player_is_asked(edit self, was_stranded: Bool) -> List<Text> {
  claim @game.race.is_over() or (@is_players_turn() and result.last_items(@look().size) == @look())
  claim is_unprompted(old @steps, @steps)
  claim was_stranded or turns_had(@game.race, :you) == turns_had(old @game.race, :you)

  var lines = List<Text>()
  while not @game.race.is_over() {
    if @game.race.is_dusk() { lines.append(@pass_night()) }
    if @game.race.mover() != :you {
      lines.append(@play(:theirs) catch _ { panic("a rival only chooses legal moves") })
    } else if was_stranded and @game.race.is_stranded(:you) {
      _ = @play(:yours(:rest)) catch _ { panic("resting is always legal") }
      lines.push(story.stranded(@game.race.sled(:you).place))
    } else {
      return lines + [""] + @look()
    }
  }

  lines + story.ending(@game.race)
}
