#!/bin/sh
# Uses the package from a new project, as README.md says to.
set -eu

package=$PWD
project=$(mktemp -d)
trap 'rm -rf "$project"' EXIT
cd "$project"
stet new . tool empty >/dev/null
stet add "$package" factory/tokenbus >/dev/null

expect_no_warning_in_package() {
  stet check -v >check.log 2>&1 || { cat check.log; exit 1; }
  if grep '^deps/.*: warning:' check.log; then exit 1; fi
}

# Runs README.md's example with this number, and expects it to print these lines.
expect_example() {
  awk -v wanted="$1" '/^```/ { inside = /stet/ && ++seen == wanted; next } inside' \
    "$package/README.md" >src/main.stet
  shift
  stet run src/main.stet >printed
  printf '%s\n' "$@" | diff - printed
  expect_no_warning_in_package
}

expect_example 1 '2 got stop' '2 got sash;oak;1180 mm'
expect_example 2 '10 got 17000 bytes from 1' '1 was told delivered'
expect_example 3 'asked for 300, has 100' 'asked for 300, has 300'

# An importer is only warned about what it uses, so this calls everything.
cat >src/main.stet <<'END'
import factory/tokenbus { ListRoom, Settings, Station }
import factory/tokenbus/simulation { Bus, Machine }

fn main() {
  settings = Settings { target: 2500 }
  var station = Station<32, 300>(settings, 1, settings.message_cost(8), 0)
  var out = List.filled(station.settings().longest_frame(), u8(0))
  station.send(:urgent, tokenbus.everyone, "stop")
  station.ask_for_reservation(station.reservation() + station.asked_reservation())
  station.leave()
  station.rejoin()
  station.signal_began()
  _ = station.signal_ended(10, out)
  _ = station.poll(5000, edit out)
  _ = (station.address(), station.standing(), station.deadline(), station.last_turn())

  var office = Station<32, 300>(settings, 2, 0, 0, ListRoom(100, 100, start_number: 1))
  office.send_list(0, 1, "sash", patience: 1000)
  _ = (office.take_outcome(), office.received_list()?.from, tokenbus.least_list_payload)
  office.release_list()

  var bus = Bus<32, 300>(settings, 3)
  bus.switch_on(Machine { address: 1, reservation: 40 })
  bus.jam(bus.length(), 10)
  bus.damage_frames(0.1, 1)
  bus.cut(1)
  bus.mend()
  bus.run(10_000, _ => {})
  if edit bus.station(1) is some(first) { first.leave() }
  _ = (bus.members(), bus.station(1)?.has_queued(:bulk))
  _ = bus.set_deaf(1, true)
  _ = bus.switch_off(1)
}
END
expect_no_warning_in_package
