// Proofs that what's printed gives away no secret. Each compares two sessions, and nothing calls
// them.
part of session

// The board shows nothing of the forecast but the player's own secret. Its warning also rests on
// the talk, which is built from what everyone saw.
pub proof fn board_hides_other_secrets(a: Session, b: Session) {
  require a.game.view(:you) == b.game.view(:you) and a.game.secret_nights == b.game.secret_nights
  require identical(a.talk, b.talk)

  claim a.look() == b.look()
}

// Nor do `weather` and `dawn`. The hints too are built from what everyone saw.
pub proof fn outlook_hides_other_secrets(a: Session, b: Session, supposed: Move?) {
  require a.game.view(:you) == b.game.view(:you) and a.game.secret_nights == b.game.secret_nights
  require identical(a.talk, b.talk) and a.last_hints == b.last_hints

  claim a.weather() == b.weather()
  claim a.dawn(supposed) == b.dawn(supposed)
}

// What's printed of a move is the same whatever the forecast, and whatever the talk.
pub fn move_hides_secrets(edit a: Session, edit b: Session, in_a: Choice, in_b: Choice) -> Bool {
  proved require a.game.race == b.game.race and in_a.move == in_b.move
  proved require a.may_play(in_a) and b.may_play(in_b)

  claim result

  (a.play(in_a) catch _ { [] }) == (b.play(in_b) catch _ { [] })
}

// What's printed of a night depends on no wind but the one that blew.
pub fn night_hides_secrets(edit a: Session, edit b: Session) -> Bool {
  proved require a.game.race == b.game.race

  claim result

  a.pass_night() == b.pass_night() or a.game.race.past_winds != b.game.race.past_winds
}
