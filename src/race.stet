// The rules of the race. A Race holds only what every carter can see, so it has no forecast.
import ./snow { Snow, has_melted, has_packed, has_shoveled }
import ./valley { Place, Road, roads_at }
import ./weather { Wind, night_count }

pub const day_count = night_count + 1
pub const hours_per_day = 4
pub const carter_count = 4
pub const full_load = 5
const turns_per_day = hours_per_day * carter_count

pub table Carter | title: Str | woodlot: Place {
  you            | "You"      | :aspen
  marit          | "Marit"    | :birch
  oskar          | "Oskar"    | :cedar
  rut            | "Rut"      | :elm
}

pub type Load = Int where 0 <= it <= full_load
pub data Sled { place: Place, logs: Load, delivered: Size }

pub type Move = haul(Road) | pack(Road) | shovel(from: Road, onto: Road) | rest

pub type Refusal = out_of_reach(Road) | bare(Road) | packed(Road) | same_road

// What a move did.
pub type Outcome =
  | hauled(Haul)
  | packed(Road)
  | shoveled(from: Road, onto: Road, moved: Size)
  | rested

pub data Haul { sled: Sled, spilled: Load, unloaded: Load, is_reloaded: Bool }

// Snow bears one log for each unit of its depth, and the rest of the load is lost on the way.
pub fn Sled.haul(self, road: Road, depth: Size, woodlot: Place) -> Haul {
  place = road.beyond(@place)
  carried = Load(min(@logs, depth))
  unloaded: Load = if place == :mill { carried } else { 0 }
  logs: Load = if place == woodlot { full_load } else { carried - unloaded }
  Haul {
    sled: Sled { place, logs, delivered: @delivered + unloaded },
    spilled: @logs - carried,
    unloaded,
    is_reloaded: logs > carried,
  }
}

pub type Race {
  pub readonly snow: Snow,
  pub readonly sleds: [Sled; carter_count],
  pub readonly past_winds: List<Wind> = [],
  pub readonly turns_today: Int where 0 <= it <= turns_per_day = 0,
}
  claim @past_winds.size <= night_count

// How many turns a carter has had. The claims on `new`, `play` and `pass_night` show that this is a
// true count: it starts at 0, and goes up by one just when that carter moves.
pub spec fn turns_had(race: Race, carter: Carter) -> Int {
  place_in_line = (Int(carter) - race.past_winds.size).floor_mod(4)
  4 * race.past_winds.size + (race.turns_today + 3 - place_in_line) / 4
}

// Nobody ever gets two turns ahead of anyone, and the race ends just when all have had 28.
pub proof fn turns_are_even(race: Race) {
  claim every a: Carter {
    every b: Carter { turns_had(race, a) <= turns_had(race, b) + 1 }
  }

  claim race.is_over() == every carter: Carter { turns_had(race, carter) == 28 }
}

fn Carter.first_sled(self) -> Sled { Sled { place: @woodlot, logs: full_load, delivered: 0 } }

pub fn Race.new(snow: Snow) -> Race {
  claim result.snow == snow and result.past_winds.is_empty() and result.mover() == :you

  // Nobody has a head start.
  claim every carter: Carter {
    turns_had(result, carter) == 0
      and result.sleds[Int(carter)] == Sled { place: carter.woodlot, logs: 5, delivered: 0 }
  }

  var sleds = [Carter.you.first_sled(); carter_count]
  for at, carter in Carter.all { sleds[at] = carter.first_sled() }
  Race { snow, sleds }
}

pub fn Race.sled(self, carter: Carter) -> Sled { @sleds[Int(carter)] }
pub fn Race.day(self) -> Int { @past_winds.size + 1 }
pub fn Race.hour(self) -> Int { @turns_today / carter_count + 1 }
pub fn Race.is_dusk(self) -> Bool { @turns_today == turns_per_day }
pub fn Race.is_over(self) -> Bool { @is_dusk() and @is_last_day() }

// No night follows the last day.
pub fn Race.is_last_day(self) -> Bool { @day() >= day_count }

// Everyone moves once an hour, and each day the next carter goes first.
pub fn Race.mover(self) -> Carter { Carter.all[(@past_winds.size + @turns_today) % carter_count] }

pub fn Race.is_stranded(self, carter: Carter) -> Bool {
  claim result == has_only_bare_roads(self, carter)

  roads_at(@sled(carter).place).all(road => @snow.is_bare(road))
}

// Returns why the carter whose turn it is can't make this move, or none if they can.
pub fn Race.refusal(self, move: Move) -> Refusal? {
  claim (result is none) == is_allowed(self, move)

  place = @sled(@mover()).place
  match move {
    :haul(road) | :pack(road) | :shovel(road, _) if not road.touches(place) => :out_of_reach(road)
    :shovel(_, onto) if not onto.touches(place) => :out_of_reach(onto)
    :shovel(from, onto) if from == onto => :same_road
    :haul(road) | :pack(road) | :shovel(road, _) if @snow.is_bare(road) => :bare(road)
    :pack(road) | :shovel(road, _) if @snow.is_packed(road) => :packed(road)
    :haul(_) | :pack(_) | :shovel(_, _) | :rest => none
  }
}

// A move needs its roads within reach. Any snow can be hauled over, only loose snow can be packed
// or dug, and it can be heaped onto any other road.
pub spec fn is_allowed(race: Race, move: Move) -> Bool {
  place = race.sleds[Int(race.mover())].place
  match move {
    :haul(road) => ends_at(road, place) and race.snow.depths[Int(road)] > 0
    :pack(road) => ends_at(road, place) and is_loose(race.snow, road)
    :shovel(from, onto) =>
      ends_at(from, place) and ends_at(onto, place) and from != onto and is_loose(race.snow, from)
    :rest => true
  }
}

// Every road at the carter's place is bare.
pub spec fn has_only_bare_roads(race: Race, carter: Carter) -> Bool {
  every road: Road {
    if ends_at(road, race.sleds[Int(carter)].place) { race.snow.depths[Int(road)] == 0 }
  }
}

spec fn ends_at(road: Road, place: Place) -> Bool {
  road.one_end == place or road.other_end == place
}

spec fn is_loose(snow: Snow, road: Road) -> Bool {
  snow.depths[Int(road)] > 0 and not snow.packed[Int(road)]
}

// Resting is always among them, and comes first.
pub fn Race.legal_moves(self) -> List<Move> {
  claim every move: Move { result.has(move) == is_allowed(self, move) }

  roads = roads_at(@sled(@mover()).place)
  var moves: List<Move> = [:rest]
  for at, road in roads {
    invariant has_moves(moves, roads[..at], roads)

    moves.append([:haul(road), :pack(road)])
    for next, onto in roads {
      invariant has_moves(moves, [road], roads[..next])

      moves.push(:shovel(road, onto))
    }
  }

  prove every road: Road {
    if ends_at(road, @sleds[Int(@mover())].place) { roads.has(road) }
  }

  prove has_moves(moves, roads, roads)
  prove every move: Move {
    if is_allowed(self, move) { moves.has(move) }
  }

  moves.filter(move => @refusal(move) is none)
}

// The list has resting, and every move that begins with one of `roads`.
spec fn has_moves(moves: [Move], roads: [Road], heaps: [Road]) -> Bool {
  moves.has(:rest) and every road in roads {
    moves.has(:haul(road))
      and moves.has(:pack(road))
      and every onto in heaps { moves.has(:shovel(road, onto)) }
  }
}

pub fn Race.play(edit self, move: Move) -> Outcome {
  require not @is_dusk()

  // These three are the whole rule: which moves are played, what they do, and what's told of them.
  claim succeeds == is_allowed(old self, move)
  claim if fails { self == old self } else { has_played(old self, self, move) }
  claim if succeeds { is_true_report(result, old self, self, move) }

  // The rest follow from it. They stay since each rules out a harm in other words than the rule's,
  // so a slip that's made in both the rule and the code would still be caught.

  // Nobody gains or loses a turn.
  claim if succeeds {
    every carter: Carter {
      turns_had(self, carter)
        == turns_had(old self, carter) + if carter == (old self).mover() { 1 } else { 0 }
    }
  }

  // No snow is created or lost.
  claim @snow.depths.sum() == (old @snow.depths).sum()

  // No sled crosses a bare road, or scores without a delivery.
  claim every at in 0..carter_count { has_traveled_fairly(old @sleds[at], @sleds[at], old @snow) }

  // Nobody gets timber anywhere but at their own woodlot.
  claim every at, carter in Carter.all {
    @sleds[at].logs <= old @sleds[at].logs or @sleds[at].place == carter.woodlot
  }

  if @refusal(move) is some(reason) { fail reason }
  carter = @mover()
  @turns_today += 1
  match move {
    :haul(road) => {
      haul = @sled(carter).haul(road, @snow.depth(road), carter.woodlot)
      @sleds[Int(carter)] = haul.sled
      :hauled(haul)
    }
    :pack(road) => {
      @snow.pack(road)
      :packed(road)
    }
    :shovel(from, onto) => :shoveled(from, onto, @snow.shovel(from, onto))
    :rest => :rested
  }
}

// All that a move does. It takes one turn, and only a haul moves a sled, which is the mover's own.
// Only shoveling moves snow and only packing marks it.
pub spec fn has_played(before: Race, after: Race, move: Move) -> Bool {
  mover = before.mover()
  is_snow_right = match move {
    :pack(road) => has_packed(before.snow, after.snow, road)
    :shovel(from, onto) => has_shoveled(before.snow, after.snow, from, onto)
    :haul(_) | :rest => after.snow == before.snow
  }

  are_sleds_right = every at in 0..carter_count {
    if move is :haul(road) and at == Int(mover) {
      has_hauled(before.sleds[at], after.sleds[at], road, before.snow, mover.woodlot)
    } else {
      after.sleds[at] == before.sleds[at]
    }
  }

  is_snow_right
    and are_sleds_right
    and after.turns_today == before.turns_today + 1
    and after.past_winds == before.past_winds
}

// The logs that the snow bears are delivered at the mill, made up to 5 at home, and otherwise kept.
spec fn has_hauled(before: Sled, after: Sled, road: Road, snow: Snow, woodlot: Place) -> Bool {
  borne = min(before.logs, snow.depths[Int(road)])
  joins(road, before.place, after.place)
    and if after.place == :mill {
      after.logs == 0 and after.delivered == before.delivered + borne
    } else {
      after.logs == (if after.place == woodlot { 5 } else { borne })
        and after.delivered == before.delivered
    }
}

// The outcome is what the player is told of a move, so it has to be what happened.
pub spec fn is_true_report(outcome: Outcome, before: Race, after: Race, move: Move) -> Bool {
  was = before.sleds[Int(before.mover())]
  now = after.sleds[Int(before.mover())]
  match (move, outcome) {
    (:haul(road), :hauled(haul)) => haul.sled == now
      and haul.unloaded == now.delivered - was.delivered
      and haul.spilled == max(0, was.logs - before.snow.depths[Int(road)])
      and haul.is_reloaded == (now.logs > was.logs - haul.spilled)
    (:pack(road), :packed(told)) => told == road
    (:shovel(from, onto), :shoveled(told_from, told_onto, moved)) => told_from == from
      and told_onto == onto
      and moved == before.snow.depths[Int(from)] - after.snow.depths[Int(from)]
    (:rest, :rested) => true
    else => false
  }
}

// A sled either stays as it is, or crosses one road that has snow. Its score only grows at the
// mill, by the logs that the snow bore there, and those leave the sled.
pub spec fn has_traveled_fairly(before: Sled, after: Sled, snow: Snow) -> Bool {
  after == before or any road in Road.all {
    joins(road, before.place, after.place)
      and snow.depths[Int(road)] > 0
      and if after.place == :mill {
        after.delivered == before.delivered + min(before.logs, snow.depths[Int(road)])
          and after.logs == 0
      } else {
        after.delivered == before.delivered
      }
  }
}

spec fn joins(road: Road, a: Place, b: Place) -> Bool {
  (road.one_end == a and road.other_end == b) or (road.one_end == b and road.other_end == a)
}

pub fn Race.pass_night(edit self, wind: Wind) {
  require @is_dusk() and not @is_over()

  claim has_melted(old @snow, @snow, wind)
  claim @sleds == old @sleds and @past_winds == old @past_winds + [wind]
  claim every carter: Carter { turns_had(self, carter) == turns_had(old self, carter) }

  @snow.melt(wind)
  @past_winds.push(wind)
  @turns_today = 0
}

// Returns everyone who has delivered the most logs. Those still on a sled don't count.
pub fn Race.leaders(self) -> List<Carter> {
  claim every carter: Carter {
    result.has(carter) == every sled in @sleds { sled.delivered <= @sleds[Int(carter)].delivered }
  }

  Carter.all.filter(carter => @sleds.all(sled => sled.delivered <= @sled(carter).delivered))
}
