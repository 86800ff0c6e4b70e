type Change = add | remove(u8)

test "an id finds its own value until that's removed, and then never again" (
  changes: List<Change>,
) {
  var arena = Arena<Int>.new(), ids = List<Id<Int>>(), values = List<Int?>(), most = 0
  for change in changes {
    if change is :remove(number) and not ids.is_empty() {
      at = number % ids.size
      expect arena.remove(ids[at]) == values[at].take()
    } else {
      ids.push(arena.add(values.size))
      values.push(values.size)
    }

    for at, id in ids { expect arena.get(id) == values[at] }
    most = max(most, values.count(value => value is not none))
    expect arena.slot_count() == most
  }
}

test "a slot that has run out of generations isn't used again" {
  var arena = Arena<Int> { slots: [Slot { generation: last_generation }], vacant: [0] }
  last = arena.add(1)
  expect arena.remove(last) == 1
  expect arena.add(2).slot == 1 and not arena.has(last)
}
