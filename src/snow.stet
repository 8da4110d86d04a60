// The snow on the roads. Once it has fallen, only `shovel` and `melt` change its depth.
import random
import ./valley { Place, Road, road_count, roads_at }
import ./weather { Side, Wind }

// The most snow that one turn of shoveling moves.
pub const shovelful = 3

const deep_start = 9
const shallow_start = 7

// Each array has an item for each road, in the order of `Road.all`.
pub type Snow {
  pub readonly depths: [Size; road_count],
  pub readonly exposures: [Side; road_count],
  pub readonly packed: [Bool; road_count] = [false; road_count],
}

pub fn Snow.of(depths: [Size; road_count], exposures: [Side; road_count]) -> Snow {
  Snow { depths, exposures }
}

// Lays out a new valley. To keep it fair, every woodlot has one deep road and one shallow one,
// which lie open to different winds, and the mill's roads are all deep, with every wind among them.
pub fn Snow.fall(edit rng: random.Rng) -> Snow {
  var depths: [Size; road_count] = [deep_start; road_count]
  var exposures = [Side.west; road_count]
  for woodlot in [Place.aspen, Place.birch, Place.cedar, Place.elm] {
    roads = roads_at(woodlot)
    depths[Int(roads[rng.below(2)])] = shallow_start
    for at, side in rng.sample(Side.all, 2) { exposures[Int(roads[at])] = side }
  }

  var sides = rng.sample(Side.all, 3) + rng.sample(Side.all, 1)
  rng.shuffle(edit sides)
  for at, road in roads_at(:mill) { exposures[Int(road)] = sides[at] }
  Snow.of(depths, exposures)
}

pub fn Snow.depth(self, road: Road) -> Size { @depths[Int(road)] }
pub fn Snow.exposure(self, road: Road) -> Side { @exposures[Int(road)] }
pub fn Snow.is_packed(self, road: Road) -> Bool { @packed[Int(road)] }
pub fn Snow.is_bare(self, road: Road) -> Bool { @depth(road) == 0 }

// A packed road loses nothing in the coming night.
pub fn Snow.pack(edit self, road: Road) {
  claim has_packed(old self, self, road)

  @packed[Int(road)] = true
}

// The rule for packing: it marks that one road, and moves no snow.
pub spec fn has_packed(before: Snow, after: Snow, road: Road) -> Bool {
  after.depths == before.depths
    and after.exposures == before.exposures
    and every at in 0..road_count { after.packed[at] == (before.packed[at] or at == Int(road)) }
}

// Returns how much snow was moved.
pub fn Snow.shovel(edit self, from: Road, onto: Road) -> Size {
  require from != onto

  // No snow is created or lost.
  claim @depths.sum() == (old @depths).sum()
  claim result == min(3, (old self).depth(from))
  claim has_shoveled(old self, self, from, onto)

  moved = min(shovelful, @depth(from))
  @depths[Int(from)] -= moved
  @depths[Int(onto)] += moved
  moved
}

// The rule for shoveling: 3 snow, or what's left, goes from one road to the other. No other road
// changes, and every road that was packed stays so.
pub spec fn has_shoveled(before: Snow, after: Snow, from: Road, onto: Road) -> Bool {
  moved = min(3, before.depths[Int(from)])
  after.packed == before.packed
    and after.exposures == before.exposures
    and every at in 0..road_count {
      gain = if at == Int(from) { -moved } else if at == Int(onto) { moved } else { 0 }
      after.depths[at] == before.depths[at] + gain
    }
}

// Passes a night, which also softens the roads that were packed.
pub fn Snow.melt(edit self, wind: Wind) {
  claim has_melted(old self, self, wind)

  for at in 0..road_count {
    if not @packed[at] {
      @depths[at] = max(@depths[at] - wind.melt(@exposures[at]), 0)
    }
  }

  @packed = [false; road_count]
}

// The rule for a night, with the numbers that the player is told.
pub spec fn has_melted(dusk: Snow, dawn: Snow, wind: Wind) -> Bool {
  dawn.exposures == dusk.exposures and every at in 0..road_count {
    not dawn.packed[at]
      and dawn.depths[at]
        == max(0, dusk.depths[at] - loss(dusk.packed[at], dusk.exposures[at], wind))
  }
}

spec fn loss(is_packed: Bool, exposure: Side, wind: Wind) -> Int {
  if is_packed { return 0 }
  match (exposure, wind) {
    (:west, :west_breeze) | (:south, :south_breeze) | (:east, :east_breeze) => 3
    (:west, :west_gale) | (:south, :south_gale) | (:east, :east_gale) => 5
    else => 1
  }
}
