// The bound is proved of the rotations that end without a mishap. These show that such rotations
// exist, with stations that join and leave, and that the bound is needed.

import ./link/frame { Control, Invitation, Token }
import ./link/ledger { Ledger }
import ./model/host { Reply, Request }

const test_settings = Settings { target: 1000, slot: 4, max_payload: 100, invite_every: 16 }

fn on_cable(from: Address, control: Control) -> List<u8> {
  var out = [u8(0); 107]
  size = frame.write_control(from, control, edit out)
  copy out[..size]
}

// Station 10 has just sent the first token to 20. Three stations fill the rotation exactly.
fn pair() -> Circle {
  var stations = List<Node>(), out = [u8(0); 107]
  for address in 0..addresses { stations.push(Node(test_settings, u8(address), 276, 0)) }
  size = stations[10].poll(5000, edit out) else panic("it has waited long enough to invite")
  _ = stations[20].signal_ended(5024, out[..size])
  _ = stations[10].signal_ended(5032, on_cable(20, :answer(10)))
  var circle = found(test_settings, stations, 10, 5041, 4) else panic("it has been answered")
  while circle.at < 20 { circle.advance(Visit {}) }
  circle
}

fn Circle.time_rotation(edit self, busy: [(Int, Visit)]) -> Int {
  var visits = List.filled(addresses, Visit {})
  for (address, visit) in busy { visits[address] = visit }
  start = @pass.arrival
  @rotate(visits)
  @pass.arrival - start
}

fn Circle.members(self) -> List<Address> {
  @stations.filter(station => station.standing() is :member).map(station => station.address())
}

// Has a member invite a newcomer into the gap before station 10.
fn Circle.invite(edit self, member: Address, newcomer: Address) {
  reply = Reply { bytes: on_cable(newcomer, :answer(member)) }
  invitation = on_cable(member, :invitation(Invitation {
    successor: 10,
    reach: 200,
    room: 296,
    settings: test_settings,
  }))

  _ = @time_rotation([
    (member, Visit { steps: [Step { replies: [reply] }] }),
    (newcomer, Visit { overheard: [invitation] }),
  ])
}

fn trio() -> Circle {
  var circle = pair()
  _ = circle.time_rotation([])
  circle.invite(20, 30)
  circle
}

test "a flood after a quiet rotation takes the model's circle close to twice the target" {
  var circle = trio()
  expect circle.members() == [10, 20, 30]
  _ = circle.time_rotation([])
  expect circle.time_rotation([]) == 3 * 16

  requests: List<Request> = [
    :send(:urgent, 255, List.filled(57, 0)),
    :send(:bulk, 255, List.filled(100, 0)),
  ]
  flood = Visit { steps: List.filled(20, Step { requests, lateness: 4 }) }
  expect circle.time_rotation([(10, flood), (20, flood), (30, flood)]) == 9 * 112 + 3 * 296
}

test "the model's circle closes behind a station that leaves, and frees its share" {
  var circle = trio()
  _ = circle.time_rotation([(30, Visit { steps: [Step { requests: [:leave] }] })])
  farewell = on_cable(30, :token(Token { to: 10, ledger: Ledger {}, is_farewell: true }))
  _ = circle.time_rotation([(20, Visit { overheard: [farewell] })])
  expect circle.members() == [10, 20] and circle.pass.token.ledger.booked == 2 * 296
}

test "the model stops if a token goes to a station that it has no room for" {
  var circle = trio()
  expect circle.invite(30, 40) fails Mishap.token_not_taken
}

test "the model's circle gives one station the time that another gives up, a lap later" {
  var circle = trio()
  asks_in_turn = Visit { steps: [Step { requests: [:ask_for_reservation(76)] }] }
  _ = circle.time_rotation([(20, asks_in_turn), (30, Visit { asked: 476 })])
  for expected in [276, 476] {
    _ = circle.time_rotation([])
    expect circle.stations[20].reservation() == 76 and circle.stations[30].reservation() == expected
  }
}
