import ../tokenbus { Settings }

test "a station that rejoins does speak, once it has heard a whole silence" {
  var station = Node(Settings { target: 1000, slot: 4, max_payload: 100 }, 20, 50, 0)
  station.leave()
  wait = 17 + 276 * 10
  expect rejoin(edit station, 50_000, [:poll(0), :poll(wait - 1), :poll(wait)]) == 50_000 + wait
}
