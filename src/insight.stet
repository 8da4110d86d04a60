// A proof that the player's odds can be trusted. Only other proofs call it.
part of session

// The player's odds never rule out the winds that will blow.
fn Session.odds(self) -> Hunch {
  claim result.admits(@game.week())

  @talk.odds_for(@game.view(:you))
}
