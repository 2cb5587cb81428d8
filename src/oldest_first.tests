test "a partial return clears the oldest dispatch, and then starts on the next" {
  var dispatches = Dispatches([100, 0, 50, 70])
  expect dispatches.assign(120) == [Share { at: 0, grams: 100 }, Share { at: 2, grams: 20 }]
  expect dispatches.held == [0, 0, 30, 70]
  expect dispatches.assign(500) == [Share { at: 2, grams: 30 }, Share { at: 3, grams: 70 }]
  expect dispatches.assign(1).is_empty()
}

test "it agrees with a queue of single grams" (sent: List<u8>, returns: List<u8>) {
  var dispatches = Dispatches(sent.map(grams => Size(grams))), queue = Deque<Int>()
  for at, grams in sent {
    for _ in 0..grams { queue.push_back(at) }
  }

  for grams in returns {
    for share in dispatches.assign(grams) {
      for _ in 0..share.grams { expect queue.pop_front() == share.at }
    }
  }

  expect queue.size == max(sent.sum(grams => Int(grams)) - returns.sum(grams => Int(grams)), 0)

  var left = List.filled(sent.size, Size(0))
  for at in queue { left[at] += 1 }
  expect dispatches.held == left
}
