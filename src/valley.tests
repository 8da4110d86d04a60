expect Road.all.size == road_count
expect roads_at(:aspen) == [:aspen_kirk, :aspen_inn]
expect Road.kirk_mill.title() == "Kirk-Mill"

test "a road joins each two places that are side by side on the grid, and no others" {
  from = each(Place.all)
  to = each(Place.all)
  steps = (Int(from) / 3 - Int(to) / 3).abs() + (Int(from) % 3 - Int(to) % 3).abs()
  expect (road_between(from, to) is not none) == (steps == 1)
  expect road_between(from, to) == road_between(to, from)
}
