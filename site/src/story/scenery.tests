import ./every_town { every_town }
import ./town

test "the street as the clerk finds it" {
  expected: List<Look> = [
    :viaduct, :closed_station, :surgery, :flowery_inn, :builders, :pump, :garage, :bingo,
    :burnt_mill, :concrete_bridge, :lifebelt,
  ]
  expect street(town.as_found().ink) == expected
}

test "the bridge is missing only in the year of the flood" {
  found = town.as_found()
  bridges =
    [1952, 1953, 1954].map(year => street(up_to(year, found.book, found.ink))[Int(Plot.bridge)])
  expect bridges == [Look.timber_bridge, Look.no_bridge, Look.concrete_bridge]
}

test "no town is left under water" {
  set_time_limit(120s)
  for found in every_town() { expect not street(found.ink).has(:no_bridge) }
}
