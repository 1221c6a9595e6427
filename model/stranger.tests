import ../tokenbus { Settings }

test "a stranger's invitation does reach the outsider, which reads `mismatched`" {
  var outsider = Node(Settings { target: 1000 }, 20, 50, 0)
  var stranger = Node(Settings { target: 1001 }, 10, 50, 0)
  hear_stranger(edit outsider, edit stranger, 5000, 5024)
  expect outsider.standing() is :mismatched
}
