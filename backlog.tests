test "a full backlog loses its oldest item, and counts it" {
  var backlog = Backlog<Int, 2>.new()
  for item in [10, 20, 30] { backlog.push(item) }
  expect backlog.get(0) == 20 and backlog.get(1) == 30 and backlog.get(2) is none
  expect backlog.lost == 1
}

test "a backlog of one holds the newest item" {
  var backlog = Backlog<Int, 1>.new()
  for item in [10, 20, 30] { backlog.push(item) }
  expect backlog.get(0) == 30 and backlog.size == 1 and backlog.lost == 2
}

type Step = push(u8) | remove_oldest

test "it behaves like a list that's cut to size" (steps: List<Step>) {
  var backlog = Backlog<u8, 3>.new(), model = List<u8>(), lost: u64 = 0
  for step in steps {
    match step {
      :push(item) => {
        backlog.push(item)
        model.push(item)
        if model.size > 3 {
          _ = model.remove(0)
          lost += 1
        }
      }
      :remove_oldest => if backlog.size > 0 {
        backlog.remove_oldest()
        _ = model.remove(0)
      }
    }

    expect backlog.size == model.size and backlog.lost == lost
    for position in -1..=3 { expect backlog.get(position) == model.get(position) }
  }
}
