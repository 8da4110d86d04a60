// Proofs that what the player is told of the morning comes true. Nothing calls them.
part of session

// The player asked about `race`, which is the session's own or has a supposed move in it. `dusk` is
// the end of that day, and nobody has touched the snow since.
spec fn is_untouched_by_dusk(asked: Session, race: Race, dusk: Session) -> Bool {
  race.past_winds.size < 6
    and dusk.game.is_same_week(asked.game)
    and dusk.game.race.past_winds == race.past_winds
    and dusk.game.race.snow == race.snow
}

// The wind that blows has a column, which isn't at 0%, and the roads are just as it gave them.
pub fn dawn_comes_true(asked: Session, race: Race, edit dusk: Session) -> Bool {
  proved require is_untouched_by_dusk(asked, race, dusk)

  claim result

  mornings = morning.mornings(race, asked.odds())
  _ = dusk.pass_night()
  woken = dusk.game.race
  mornings.any(shown => {
    woken.past_winds.last() == shown.wind and shown.percent > 0 and shown.snow == woken.snow
  })
}

// A player who stays put isn't cut off after a chance of 0%, and is after one of 100%.
pub fn risk_is_never_wrong(asked: Session, race: Race, edit dusk: Session) -> Bool {
  proved require is_untouched_by_dusk(asked, race, dusk)

  claim result

  odds = asked.odds()
  risk = morning.risk(race, odds)
  here = race.sled(:you).place
  _ = dusk.pass_night()
  snow = dusk.game.race.snow
  risk.woodlot != (if route.has_way(snow, here, :aspen) { 100 } else { 0 })
    and risk.mill != (if route.has_way(snow, here, :mill) { 100 } else { 0 })
}

// A player who stays put never wakes cut off without a warning.
pub fn no_warning_means_safe(asked: Session, edit dusk: Session) -> Bool {
  proved require is_untouched_by_dusk(asked, asked.game.race, dusk)

  claim result

  is_warned = not outlook.warning(asked.game.view(:you), asked.talk).is_empty()
  here = asked.game.race.sled(:you).place
  spec wind = dusk.tonights_wind()
  odds = asked.odds()
  prove odds.may_blow(asked.game.race.day(), wind)
  _ = dusk.pass_night()
  snow = dusk.game.race.snow
  is_warned or (route.has_way(snow, here, :aspen) and route.has_way(snow, here, :mill))
}
