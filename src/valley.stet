// The valley's places, and the roads between them. They're the same in every game.
//
//     Aspen --- Kirk --- Birch
//       |        |         |
//      Inn ---- Mill ---- Ford
//       |        |         |
//      Elm ---- Tarn --- Cedar

pub table Place | title: Str {
  aspen         | "Aspen"
  kirk          | "Kirk"
  birch         | "Birch"
  inn           | "Inn"
  mill          | "Mill"
  ford          | "Ford"
  elm           | "Elm"
  tarn          | "Tarn"
  cedar         | "Cedar"
}

pub const road_count = 12

pub table Road | one_end: Place | other_end: Place {
  aspen_kirk   | :aspen         | :kirk
  aspen_inn    | :aspen         | :inn
  birch_kirk   | :birch         | :kirk
  birch_ford   | :birch         | :ford
  cedar_ford   | :cedar         | :ford
  cedar_tarn   | :cedar         | :tarn
  elm_tarn     | :elm           | :tarn
  elm_inn      | :elm           | :inn
  kirk_mill    | :kirk          | :mill
  ford_mill    | :ford          | :mill
  tarn_mill    | :tarn          | :mill
  inn_mill     | :inn           | :mill
}

pub fn Road.title(self) -> Text { "{@one_end.title}-{@other_end.title}" }

pub fn Road.touches(self, place: Place) -> Bool { @one_end == place or @other_end == place }

// Returns where the road leads from a place at one of its ends.
pub fn Road.beyond(self, place: Place) -> Place {
  if @one_end == place { @other_end } else { @one_end }
}

pub fn roads_at(place: Place) -> List<Road> { Road.all.filter(road => road.touches(place)) }

pub fn road_between(from: Place, to: Place) -> Road? {
  roads_at(from).first_where(road => road.beyond(from) == to)
}
