// Proofs that `undo` leaves no trace, and teaches the player no wind. Nothing calls them.
part of session

// The two lines are a legal move, and then `undo`.
spec fn is_move_then_undo(session: Session, move_line: Str, undo_line: Str) -> Bool {
  command.parse(move_line, session.game.race.sled(:you).place) returns :play(move)
    and is_allowed(session.game.race, move)
    and every here: Place { command.parse(undo_line, here) returns :undo }
}

// For all that the player has seen and been told, the week could have this forecast.
spec fn could_be(view: View, forecast: Forecast) -> Bool {
  forecast.order()[view.secret.night - 1] == view.secret.wind
    and every at, wind in view.race.past_winds { forecast.order()[at] == wind }
}

// A forecast that's possible on the board that `undo` goes back to was still possible before it. So
// the player brings back nothing of the weather from the nights that are taken back.
pub fn undo_teaches_no_wind(edit session: Session, forecast: Forecast) -> ProofOnly<Bool> {
  claim result

  proof weather.last_wind_is_the_one_left(forecast, session.game.week())
  seen = session.game.view(:you)
  _ = session.undo()
  shown = session.game.view(:you)
  proof_only(could_be(seen, forecast) == could_be(shown, forecast))
}

// A move can be taken back if the day is the same and the race goes on. Then the whole session is
// as it was, down to the moves that are left to take back, and the board is the one that was shown.
pub fn undo_leaves_no_trace(
  edit session: Session,
  move_line: Str,
  undo_line: Str,
) -> ProofOnly<Bool> {
  proved require session.is_players_turn() and is_move_then_undo(session, move_line, undo_line)

  claim result

  before = copy session
  shown = before.look()
  _ = session.answer(move_line)
  if session.is_finished() or session.game.race.day() != before.game.race.day() {
    return proof_only(true)
  }

  lines = session.answer(undo_line)
  proof_only(identical(session, before) and lines[2..] == shown)
}
