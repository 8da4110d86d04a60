// Hints in whole sessions are tested in insight.tests.
import ./rival { fork_at_dusk, read_move }

test "only a move that shifts the odds starts a rumor" {
  (race, talk) = fork_at_dusk()
  expect rumor_from(talk, read_move(talk, race, 5, :haul(:aspen_kirk)), 5)?.side == :east
  expect rumor_from(talk, read_move(talk, race, 5, :rest), 5) is none
}
