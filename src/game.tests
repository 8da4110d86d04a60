test "the same seed deals the same game" (seed: Int) { expect Game.deal(seed) == Game.deal(seed) }

test "each carter knows a different night" (seed: Int) {
  expect Game.deal(seed).secret_nights.sorted() == [2, 3, 4, 5]
}

test "whatever is played, the secrets come true and the week ends" (seed: Int) {
  var game = Game.deal(seed), rng = random.new(seed), turns = 0
  secrets = Carter.all.map(carter => game.view(carter).secret)
  while not game.race.is_over() {
    if game.race.is_dusk() { _ = game.pass_night() }
    move = rng.choice(game.race.legal_moves()) else panic("resting is always legal")
    if move is :haul(road) { expect game.race.snow.depth(road) > 0 }
    _ = game.play(move)
    turns += 1
  }

  expect turns == 4 * 28
  for secret in secrets { expect game.race.past_winds[secret.night - 1] == secret.wind }
}
