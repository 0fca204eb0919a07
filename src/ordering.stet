// Puts items in an order where each comes after those that it needs. Items are known by their
// numbers, which count up from 0.

// Each item needs the next, and the last needs the first.
pub data Circle { items: List<Size> }

// Whether the order has each item once, and after all that it needs.
pub spec fn is_arranged(order: [Int], needs: [List<Int>]) -> Bool {
  is_a_start(order, needs) and every item in 0..needs.size { order.has(item) }
}

spec fn is_a_start(order: [Int], needs: [List<Int>]) -> Bool {
  every at, item in order {
    0 <= item < needs.size
      and not order[..at].has(item)
      and every need in needs[item] { order[..at].has(need) }
  }
}

pub spec fn is_circle(items: [Int], needs: [List<Int>]) -> Bool {
  items.size > 0 and leads_to(items, items[0], needs)
}

// Whether each item needs the next, and the last needs `end`.
spec fn leads_to(items: [Int], end: Int, needs: [List<Int>]) -> Bool {
  every at, item in items {
    0 <= item < needs.size and needs[item].has(items.get(at + 1) else end)
  }
}

// `needs` has a list for each item. Of the items that may come next, the lowest is taken. If no
// order works, it fails with a Circle.
pub fn arrange(needs: [List<Size>]) -> List<Size> {
  claim if succeeds { is_arranged(result, needs) }
  claim if fails Circle { items } { is_circle(items, needs) }

  var order = List<Size>(), is_placed = List.filled(needs.size, false)

  // An item is tried, and if it has a need that isn't met, it waits for that one and is tried
  // again. `met` counts the needs that it has got past, so each is passed only once.
  var to_try = Heap.of(List<Size>.filled_by(needs.size, item => item), is_lower)
  var met = List<Size>.filled(needs.size, 0), waiting = List.filled(needs.size, List<Size>())
  while to_try.pop(is_lower) is some(item) {
    invariant is_a_start(order, needs)
    invariant every other, placed in is_placed { placed == order.has(other) }
    invariant every other, count in met { are_placed(needs[other], count, is_placed) }

    if is_placed[item] { panic("an item waits in only one place") }
    while needs[item].get(met[item]) is some(need) and is_placed[need] {
      invariant every other, count in met { are_placed(needs[other], count, is_placed) }

      met[item] += 1
    }

    if needs[item].get(met[item]) is some(need) {
      waiting[need].push(item)
    } else {
      order.push(item)
      is_placed[item] = true
      for other in replace(edit waiting[item], []) { to_try.push(other, is_lower) }
    }
  }

  if is_placed.find(false) is some(stuck) { fail circle_from(stuck, needs, is_placed) }
  order
}

spec fn are_placed(needs: [Int], count: Int, is_placed: [Bool]) -> Bool {
  count <= needs.size and every at in 0..count { is_placed.get(needs[at]) == true }
}

fn is_lower(first: Size, second: Size) -> Bool { first < second }

// Follows unmet needs until an item comes up again. Those before it only lead into the circle.
fn circle_from(start: Size, needs: [List<Size>], is_placed: [Bool]) -> Circle {
  claim is_circle(result.items, needs)

  var path = List<Size>(), is_on_path = List.filled(needs.size, false), item = start
  while not is_on_path[item] {
    invariant leads_to(path, item, needs)

    path.push(item)
    is_on_path[item] = true
    item = needs[item].first_where(need => not is_placed[need])
      else panic("an item that's stuck needs another")
  }

  Circle { items: path.split_off(path.find(item) else panic("the item is on the path")) }
}
