// Proofs that what's printed gives away no secret. Each compares two sessions, and nothing calls
// them.
part of session

// The board shows nothing of the forecast but the player's own secret. Its warning also rests on
// the talk, which is built from what everyone saw.
pub proof fn board_hides_other_secrets(a: Session, b: Session) {
  require a.game.view(:you) == b.game.view(:you) and a.game.secret_nights == b.game.secret_nights
  require identical(a.talk, b.talk)

  claim a.look() == b.look()
}

// Nor do `weather` and `dawn`. The hints too are built from what everyone saw.
pub proof fn outlook_hides_other_secrets(a: Session, b: Session, supposed: Move?) {
  require a.game.view(:you) == b.game.view(:you) and a.game.secret_nights == b.game.secret_nights
  require identical(a.talk, b.talk) and a.last_hints == b.last_hints

  claim a.weather() == b.weather()
  claim a.dawn(supposed) == b.dawn(supposed)
}

// What's printed of a move is the same whatever the forecast, and whatever the talk.
pub fn move_hides_secrets(edit a: Session, edit b: Session, turn: Turn) -> Bool {
  proved require a.game.race == b.game.race
  proved require (turn is :yours(_)) == (a.game.race.mover() == :you)

  claim result

  // A rival's secret may well show in which move it chooses.
  if turn == :theirs and a.rivals_move() != b.rivals_move() { return true }
  (a.play(turn) catch _ { [] }) == (b.play(turn) catch _ { [] })
}

fn Session.rivals_move(self) -> Move {
  var rivals = @rivals
  rivals.choose(@game.view(@game.race.mover()), @talk)
}

// What's printed of a night depends on no wind but the one that blew.
pub fn night_hides_secrets(edit a: Session, edit b: Session) -> Bool {
  proved require a.game.race == b.game.race

  claim result

  a.pass_night() == b.pass_night() or a.game.race.past_winds != b.game.race.past_winds
}
