// The rules of the race. A Race holds only what every carter can see, so it has no forecast.
import ./snow { Snow, has_melted, has_packed, has_shoveled }
import ./valley { Place, Road, roads_at }
import ./weather { Wind, night_count }

pub const day_count = night_count + 1
pub const hours_per_day = 4
pub const carter_count = 4
pub const full_load = 5
const turns_per_day = hours_per_day * carter_count

pub table Carter | title: Str | woodlot: Place {
  you            | "You"      | :aspen
  marit          | "Marit"    | :birch
  oskar          | "Oskar"    | :cedar
  rut            | "Rut"      | :elm
}

pub type Load = Int where 0 <= it <= full_load
pub data Sled { place: Place, logs: Load, delivered: Size }

pub type Move = haul(Road) | pack(Road) | shovel(from: Road, onto: Road) | rest

pub type Refusal = out_of_reach(Road) | bare(Road) | packed(Road) | same_road

// What a move did.
pub type Outcome =
  | hauled(Haul)
  | packed(Road)
  | shoveled(from: Road, onto: Road, moved: Size)
  | rested

pub data Haul { sled: Sled, spilled: Load, unloaded: Load, is_reloaded: Bool }

// Snow bears one log for each unit of its depth, and the rest of the load is lost on the way.
pub fn Sled.haul(self, road: Road, depth: Size, woodlot: Place) -> Haul {
  place = road.beyond(@place)
  carried = Load(min(@logs, depth))
  unloaded: Load = if place == :mill { carried } else { 0 }
  logs: Load = if place == woodlot { full_load } else { carried - unloaded }
  Haul {
    sled: Sled { place, logs, delivered: @delivered + unloaded },
    spilled: @logs - carried,
    unloaded,
    is_reloaded: logs > carried,
  }
}

pub type Race {
  pub readonly snow: Snow,
  pub readonly sleds: [Sled; carter_count],
  pub readonly past_winds: List<Wind> = [],
  pub readonly turns_today: Int where 0 <= it <= turns_per_day = 0,
}

fn Carter.first_sled(self) -> Sled { Sled { place: @woodlot, logs: full_load, delivered: 0 } }

pub fn Race.new(snow: Snow) -> Race {
  var sleds = [Carter.you.first_sled(); carter_count]
  for at, carter in Carter.all { sleds[at] = carter.first_sled() }
  Race { snow, sleds }
}

pub fn Race.sled(self, carter: Carter) -> Sled { @sleds[Int(carter)] }
pub fn Race.day(self) -> Int { @past_winds.size + 1 }
pub fn Race.hour(self) -> Int { @turns_today / carter_count + 1 }
pub fn Race.is_dusk(self) -> Bool { @turns_today == turns_per_day }
pub fn Race.is_over(self) -> Bool { @is_dusk() and @day() >= day_count }

// Everyone moves once an hour, and each day the next carter goes first.
pub fn Race.mover(self) -> Carter { Carter.all[(@past_winds.size + @turns_today) % carter_count] }

// Returns why the carter whose turn it is can't make this move, or none if they can.
pub fn Race.refusal(self, move: Move) -> Refusal? {
  place = @sled(@mover()).place
  match move {
    :haul(road) | :pack(road) | :shovel(road, _) if not road.touches(place) => :out_of_reach(road)
    :shovel(_, onto) if not onto.touches(place) => :out_of_reach(onto)
    :shovel(from, onto) if from == onto => :same_road
    :haul(road) | :pack(road) | :shovel(road, _) if @snow.is_bare(road) => :bare(road)
    :pack(road) | :shovel(road, _) if @snow.is_packed(road) => :packed(road)
    :haul(_) | :pack(_) | :shovel(_, _) | :rest => none
  }
}

// Resting is always among them, and comes first.
pub fn Race.legal_moves(self) -> List<Move> {
  roads = roads_at(@sled(@mover()).place)
  var moves: List<Move> = [:rest]
  for road in roads {
    moves.append([:haul(road), :pack(road)])
    for onto in roads { moves.push(:shovel(road, onto)) }
  }

  moves.filter(move => @refusal(move) is none)
}

pub fn Race.play(edit self, move: Move) -> Outcome {
  require not @is_dusk()

  claim fails == ((old self).refusal(move) is not none)
  claim if fails { self == old self }

  // A road with snow is always open to a sled at one of its ends.
  claim if move is :haul(road) {
    at = Int((old self).mover())
    if old @snow.depths[Int(road)] > 0 and road.touches(old @sleds[at].place) {
      succeeds and joins(road, old @sleds[at].place, @sleds[at].place)
    } else {
      fails
    }
  }

  // Nobody gets timber anywhere but at their own woodlot.
  claim every at, carter in Carter.all {
    @sleds[at].logs <= old @sleds[at].logs or @sleds[at].place == carter.woodlot
  }

  // Only shoveling moves snow and only packing marks it, on just the roads that were named.
  claim if succeeds {
    match move {
      :pack(road) => has_packed(old @snow, @snow, road)
      :shovel(from, onto) => has_shoveled(old @snow, @snow, from, onto)
      :haul(_) | :rest => @snow == old @snow
    }
  }

  claim if succeeds { @turns_today == old @turns_today + 1 }
  claim @past_winds == old @past_winds and @snow.exposures == old @snow.exposures
  claim @snow.depths.sum() == (old @snow.depths).sum()
  claim every at in 0..carter_count { is_fair_step(old @sleds[at], @sleds[at], old @snow) }
  claim every at in 0..carter_count {
    at == Int((old self).mover()) or @sleds[at] == old @sleds[at]
  }

  if @refusal(move) is some(reason) { fail reason }
  carter = @mover()
  @turns_today += 1
  match move {
    :haul(road) => {
      haul = @sled(carter).haul(road, @snow.depth(road), carter.woodlot)
      @sleds[Int(carter)] = haul.sled
      :hauled(haul)
    }
    :pack(road) => {
      @snow.pack(road)
      :packed(road)
    }
    :shovel(from, onto) => :shoveled(from, onto, @snow.shovel(from, onto))
    :rest => :rested
  }
}

// A sled either stays as it is, or crosses one road that has snow. Its score only grows at the
// mill, by the logs that the snow bore there, and those leave the sled.
pub spec fn is_fair_step(before: Sled, after: Sled, snow: Snow) -> Bool {
  after == before or any road in Road.all {
    joins(road, before.place, after.place)
      and snow.depths[Int(road)] > 0
      and if after.place == :mill {
        after.delivered == before.delivered + min(before.logs, snow.depths[Int(road)])
          and after.logs == 0
      } else {
        after.delivered == before.delivered
      }
  }
}

spec fn joins(road: Road, a: Place, b: Place) -> Bool {
  (road.one_end == a and road.other_end == b) or (road.one_end == b and road.other_end == a)
}

pub fn Race.pass_night(edit self, wind: Wind) {
  require @is_dusk() and not @is_over()

  claim has_melted(old @snow, @snow, wind)
  claim @sleds == old @sleds and @past_winds == old @past_winds + [wind]

  @snow.melt(wind)
  @past_winds.push(wind)
  @turns_today = 0
}

// Returns everyone who has delivered the most logs. Those still on a sled don't count.
pub fn Race.leaders(self) -> List<Carter> {
  claim every carter: Carter {
    result.has(carter) == every sled in @sleds { sled.delivered <= @sleds[Int(carter)].delivered }
  }

  Carter.all.filter(carter => @sleds.all(sled => sled.delivered <= @sled(carter).delivered))
}
