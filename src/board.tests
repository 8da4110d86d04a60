import ./fixtures { even_snow, rest_through }
import ./valley { road_count }
import ./weather { Side }

const secret_nights: [Night; 4] = [3, 2, 5, 4]
const secret = Secret { night: 3, wind: :east_gale }

test "the board shows loose, packed and bare roads, and where everyone is" {
  var race = Race(even_snow(3, :south))
  _ = race.play(:haul(:aspen_kirk))
  _ = race.play(:haul(:birch_kirk))
  _ = race.play(:shovel(:cedar_ford, :cedar_tarn))
  _ = race.play(:pack(:elm_tarn))
  expect draw(View { race, secret }, secret_nights).join("\n") == """
    Day 1 of 7, hour 2 of 4

       Aspen --- 3s -- Kirk[YM] -- 3s ---- Birch            Delivered  Sled  Knows
         |                 |                 |       You            0     3  night 3
        3s                3s                3s       Marit          0     3  night 2
         |                 |                 |       Oskar          0     5  night 5
        Inn ---- 3s ---- Mill ---- 3s ---- Ford      Rut            0     5  night 4
         |                 |                 :
        3s                3s                0s
         |                 |                 :
      Elm[R] === 3s ==== Tarn ---- 6s -- Cedar[O]

    Gales to come: west, south, east. Breezes to come: west, south, east.
    Your secret: east gale on night 3, after day 3.
    """
}

test "the forecast says who knows tonight, and drops a secret that has blown" {
  var race = Race(even_snow(9, :south))
  var told = List<List<Text>>()
  for wind in [Wind.west_gale, Wind.south_gale, Wind.east_gale] {
    rest_through(edit race, [wind])
    told.push(forecast_lines(View { race, secret }, secret_nights))
  }

  expect told[0][1..]
    == ["Marit knows tonight's wind.", "Your secret: east gale on night 3, after day 3."]
  expect told[1][1..] == ["Only you were told tonight's wind: east gale."]
  expect told[2]
    == ["Gales to come: none. Breezes to come: west, south, east.", "Rut knows tonight's wind."]
}

test "each road shows its own depth and side, and each carter their own score" {
  depths: [Size; road_count] = [1, 2, 3, 4, 5, 6, 7, 8, 9, 10, 11, 12]
  var exposures = [Side.west; road_count]
  for at in 0..road_count { exposures[at] = Side.all[at % 3] }
  var race = Race(Snow.of(depths, exposures))
  for road in [
    Road.aspen_kirk,
    :birch_ford,
    :cedar_tarn,
    :elm_inn,
    :kirk_mill,
    :ford_mill,
    :tarn_mill,
  ] {
    _ = race.play(:haul(road))
  }

  expect draw(View { race, secret }, secret_nights)[2..11].join("\n") == """
       Aspen --- 1w ---- Kirk ---- 3e ---- Birch            Delivered  Sled  Knows
         |                 |                 |       You            1     0  night 3
        2s                9e                4w       Marit          4     0  night 2
         |                 |                 |       Oskar          5     0  night 5
      Inn[R] --- 12e - Mill[YMO] - 10w --- Ford      Rut            0     5  night 4
         |                 |                 |
        8s                11s               5s
         |                 |                 |
        Elm ---- 7w ---- Tarn ---- 6e ---- Cedar
    """
}

test "the last day has no night to forecast" {
  var race = Race(even_snow(9, :south))
  rest_through(edit race, Wind.all)
  expect forecast_lines(View { race, secret }, secret_nights)
    == ["Tonight the thaw takes every road."]
}

test "a crowd and deep snow fit on the map anywhere" {
  place = each(Place.all)
  var race = Race(even_snow(99, :south))
  while not race.is_dusk() {
    from = race.sled(race.mover()).place
    nearer = Road.all.first_where(
      road => road.touches(from) and steps(road.beyond(from), place) < steps(from, place)
    )
    _ = race.play(if nearer is some(road) { :haul(road) } else { :rest })
  }

  drawn = map_lines(race).join("\n")
  expect drawn.contains("{place.title}[YMOR]")
  expect drawn.count("99s") == road_count
}

fn steps(a: Place, b: Place) -> Int {
  (Int(a) / 3 - Int(b) / 3).abs() + (Int(a) % 3 - Int(b) % 3).abs()
}
