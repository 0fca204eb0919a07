// Puts items in an order where each comes after those that it needs. Items are known by their
// numbers, which count up from 0.

// Each item needs the next, and the last needs the first.
pub data Circle { items: List<Size> }

// `needs` has a list for each item. Of the items that may come next, the lowest is taken. If no
// order works, it fails with a Circle.
pub fn arrange(needs: [List<Size>]) -> List<Size> {
  var order = List<Size>(), is_placed = List.filled(needs.size, false)

  // An item is tried, and if it has a need that isn't met, it waits for that one and is tried
  // again. `met` counts the needs that it has got past, so each is passed only once.
  var to_try = Heap.of(List<Size>.filled_by(needs.size, item => item), is_lower)
  var met = List<Size>.filled(needs.size, 0), waiting = List.filled(needs.size, List<Size>())
  while to_try.pop(is_lower) is some(item) {
    while needs[item].get(met[item]) is some(need) and is_placed[need] { met[item] += 1 }
    if needs[item].get(met[item]) is some(need) {
      waiting[need].push(item)
    } else {
      order.push(item)
      is_placed[item] = true
      for other in replace(edit waiting[item], []) { to_try.push(other, is_lower) }
    }
  }

  if is_placed.find(false) is some(stuck) { fail circle_from(stuck, needs, is_placed) }
  order
}

fn is_lower(first: Size, second: Size) -> Bool { first < second }

// Follows unmet needs until an item comes up again. Those before it only lead into the circle.
fn circle_from(start: Size, needs: [List<Size>], is_placed: [Bool]) -> Circle {
  var path = List<Size>(), is_on_path = List.filled(needs.size, false), item = start
  while not is_on_path[item] {
    path.push(item)
    is_on_path[item] = true
    item = needs[item].first_where(need => not is_placed[need])
      else panic("an item that's stuck needs another")
  }

  Circle { items: path.split_off(path.find(item) else panic("the item is on the path")) }
}
