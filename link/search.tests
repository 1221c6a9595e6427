// Returns the distance of the station that's found, and how many calls that took.
fn find(distances: [Int]) -> (Int?, Int) {
  var search = Search.within(255), calls = 0
  loop {
    calls += 1
    answers = distances.filter(distance => search.cleared < distance <= search.reach)
    if answers.size == 1 { return (answers[0], calls) }
    next = if answers.is_empty() { search.after_silence() } else { search.after_noise() }
    search = next else return (none, calls)
  }
}

test "one call finds a single station, or shows that there's none" {
  expect find([200]) == (200, 1)
  expect find([]) == (none, 1)
}

test "the nearest of any two is found within nine calls" {
  for near in 1..=255 {
    for far in near + 1..=255 {
      (found, calls) = find([far, near])
      expect found == near and calls <= 9
    }
  }
}

test "the nearest of a crowd is found" {
  for near in 1..=255 {
    expect find(List.filled_by(256 - near, i => near + i)).0 == near
  }
}

test "two stations with one address can't keep the search going" {
  (found, calls) = find([77, 77])
  expect found is none and calls <= 12
}

test "the nearest station with an address of its own is found" (own: List<u8>, shared: List<u8>) {
  distances =
    (own + shared + shared).filter(distance => distance > 0).map(distance => Int(distance))
  unshared = distances.filter(distance => distances.count(other => other == distance) == 1)
  expect find(distances).0 == unshared.min()
}

test "a station behind as many shared addresses as there can be is found" {
  (found, calls) = find(List.filled_by(2 * 254 + 1, i => 1 + i / 2))
  expect found == 255 and calls <= 9 * 255
}

test "noise that isn't from answers ends the search within nine calls" {
  var search: Search? = Search.within(255)
  for _ in 0..9 { search = search?.after_noise() }
  expect search is none
}

test "a search can go on from any distance that it has yet to clear, short of its end" {
  search = Search.within(9).beyond(4) else panic("there's more to ask")
  expect (search.cleared, search.reach) == (4, 9) and search.reaches_end()
  expect search.beyond(each(u8(0), 4, 9, 10)) is none
}
