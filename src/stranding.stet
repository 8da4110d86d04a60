// A proof about the board that a stranded player sees. Nothing calls it.
part of session

// A player who's stranded is told so where they're asked.
pub proof fn board_tells_of_stranding(session: Session) {
  require has_only_bare_roads(session.game.race, :you)

  claim if session.look() returns lines {
    lines.last() == story.stranded(session.game.race.sled(:you).place) + " Your move?"
  }
}
