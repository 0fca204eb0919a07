test "the lowest item that may come next is taken" {
  expect arrange([]) == []
  expect arrange([[], [], []]) == [0, 1, 2]
  expect arrange([[2], [], [], []]) == [1, 2, 0, 3]
  expect arrange([[3, 1, 3], [2], [], [], [0]]) == [2, 1, 3, 0, 4]
}

test "a circle has no item that only leads into it" {
  expect arrange([[1], [4, 2], [3], [1], []]) fails Circle { items: [1, 2, 3] }
}

// Returns as many of the items as can be placed.
fn plain_order(needs: [List<Size>]) -> List<Size> {
  var order = List<Size>()
  items = List<Size>.filled_by(needs.size, item => item)
  loop {
    next = items.find_where(item => {
      not order.has(item) and needs[item].all(need => order.has(need))
    })

    order.push(next else return order)
  }
}

fn expect_plain_order(needs: [List<Size>]) {
  expected = plain_order(needs)
  order = arrange(needs) catch circle {
    items = circle.items
    expect expected.size < needs.size
    expect items.size > 0 and Set.of(items).size == items.size
    for at, item in items { expect needs[item].has(items[(at + 1) % items.size]) }
    return
  }

  expect order == expected and order.size == needs.size
}

test "the order agrees with the plain way, whatever four items need of each other" {
  for choice in 0..1 << 12 {
    expect_plain_order(List.filled_by(4, item => {
      others = List<Size>.filled_by(3, k => (item + 1 + k) % 4)
      others.filter(other => (choice >> (3 * item + (other - item + 3) % 4)) & 1 == 1)
    }))
  }
}

type Item = Int where 0 <= it < 12

test "the order agrees with the plain way for twelve items, with needs that repeat" (
  pairs: List<(Item, Item)>,
  ranks: [u8; 12],
  may_circle: Bool,
) {
  var needs = List.filled(12, List<Size>())
  for (item, need) in pairs + pairs {
    if may_circle or ranks[need] < ranks[item] { needs[item].push(need) }
  }

  expect_plain_order(needs)
}
