import ./valley { Road }

test "the same seed deals the same game" (seed: Int) { expect Game.deal(seed) == Game.deal(seed) }

test "every bit of the seed has a say in the weather" {
  bit = each(0..63)
  var rng = random.new(bit)
  seeds = List.filled_by(20, _ => rng.below(Int.max_value()))

  // Two deals have the same forecast once in 720 times.
  expect seeds.count(seed => Game.deal(seed).forecast == Game.deal(seed ^ (1 << bit)).forecast) <= 2
}

test "each carter knows a different night" (seed: Int) {
  expect Game.deal(seed).secret_nights.sorted() == [2, 3, 4, 5]
}

test "whatever is played, the secrets come true and the week ends" (seed: Int) {
  var game = Game.deal(seed), rng = random.new(seed), turns = 0
  secrets = Carter.all.map(carter => game.view(carter).secret)
  while not game.race.is_over() {
    if game.race.is_dusk() { _ = game.pass_night() }
    move = rng.choice(game.race.legal_moves()) else panic("resting is always legal")
    if move is :haul(road) { expect game.race.snow.depth(road) > 0 }
    _ = game.play(move)
    turns += 1
  }

  expect turns == 4 * 28
  for secret in secrets { expect game.race.past_winds[secret.night - 1] == secret.wind }
}

const deal_count = 14_400

// Dealing is most of these tests' work, so it's done once for all that a test looks at.
fn many_deals() -> List<Game> { List.filled_by(deal_count, seed => Game.deal(seed)) }

// Returns whether there are this many kinds of item, and the count of each is within five standard
// deviations of an even share.
fn is_even<K: Key + Copy>(items: [K], kinds: Int) -> Bool {
  var counts = Map<K, Int>()
  for item in items { counts.increment(item) }
  share = F64(items.size) / F64(kinds)
  counts.size == kinds and counts.all((_, count) => (F64(count) - share).abs() < 5.0 * share.sqrt())
}

test "every order of the winds, and every way to share out the secrets, is dealt about as often" {
  games = many_deals()
  expect is_even(games.map(game => game.forecast), 720)
  expect is_even(games.map(game => game.secret_nights), 24)
}

test "neither a road nor who knows which night says anything about a night's wind" {
  games = many_deals()
  for night in 1..=6 {
    expect is_even(games.map(game => (game.secret_nights, game.forecast.wind(night))), 24 * 6)
    for road in Road.all {
      // A road lies open to one of 3 sides, and a woodlot's has one of 2 depths.
      layouts = if road.touches(:mill) { 3 } else { 6 }
      pairs = games.map(game => {
        (game.race.snow.depth(road), game.race.snow.exposure(road), game.forecast.wind(night))
      })

      expect is_even(pairs, layouts * 6)
    }
  }
}
