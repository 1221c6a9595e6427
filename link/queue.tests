type Payload = List<u8> where it.size <= 12
type Step = push(u8, Payload) | pop

test "a queue agrees with a plain list" (steps: List<Step>) {
  var queue = Queue<23>.new(), model = List<(u8, List<u8>)>()

  // The steps are repeated so that entries come to wrap around at every position.
  for _ in 0..10 {
    for step in steps {
      match step {
        :push(to, payload) => {
          fits = model.sum(entry => 3 + entry.1.size) + 3 + payload.size <= 23
          expect queue.push(to, payload) == fits
          if fits { model.push((to, payload)) }
        }
        :pop => if queue.next_size() is some(size) {
          var payload = List.filled(size, u8(0))
          to = queue.pop(edit payload)
          expect (to, payload) == model.remove(0)
        }
      }

      expect (queue.next_size() is none) == model.is_empty()
      sizes = model.map(entry => entry.1.size)
      for limit in [-1, 0, 5] {
        expect queue.count_over(limit) == (sizes.count(size => size > limit), sizes.max() else 0)
      }
    }
  }
}

test "the longest payload fills a queue of just its size, wherever that starts" {
  var queue = Queue<65_538>.new(), out = List.filled(65_535, u8(0))
  expect queue.push(1, out[..each(0, 1000, 65_533, 65_534)])
  _ = queue.pop(edit out[..queue.ring.used - 3])

  payload = List.filled_by(65_535, i => u8(i % 251))
  expect queue.push(9, payload)
  expect not queue.push(9, "")
  expect queue.count_over(65_534) == (1, 65_535)
  expect queue.pop(edit out) == 9
  expect out == payload
}

test "a queue with no bytes takes nothing" {
  var queue = Queue<0>.new()
  expect not queue.push(1, "")
  expect queue.next_size() is none
}
