const capacity = 100

test "a newcomer may fill the rotation exactly, but not overrun it" {
  var ledger = Ledger.founded(60)
  expect ledger.room(capacity) == 40
  expect not ledger.admit(41, capacity)
  expect ledger.admit(40, capacity)
  expect ledger.room(capacity) == 0
}

test "members that are yet to have their turn in this lap keep their shares" {
  var ledger = Ledger.founded(90)
  ledger.start_lap()
  expect not ledger.admit(20, capacity)
}

test "a share is free after a whole lap without its station" {
  var ledger = Ledger.founded(60)
  expect ledger.admit(30, capacity)
  ledger.start_lap()
  expect ledger.count(60, capacity)
  expect ledger.room(capacity) == 10
  ledger.start_lap()
  expect ledger.room(capacity) == 40
}

test "a replacement token admits nobody until it has counted a whole lap" {
  var ledger = Ledger {}
  expect ledger.count(30, capacity)
  ledger.start_lap()
  expect ledger.count(60, capacity) and ledger.count(30, capacity)
  expect ledger.room(capacity) is none
  expect not ledger.admit(1, capacity)
  ledger.start_lap()
  expect ledger.room(capacity) == 10
}

test "members that were never booked are counted, until the lap is full" {
  var ledger = Ledger.founded(50)
  expect ledger.count(40, capacity)
  expect ledger.room(capacity) == 10
  expect not ledger.count(20, capacity)
}
