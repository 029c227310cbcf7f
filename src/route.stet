// Every operation is a route: it sends each letter that it takes to a place in its result, or
// deletes it.

// One entry for each letter taken, from left to right. A deleted letter has none.
pub type Route = List<Size?>

pub fn straight(size: Size) -> Route { List.filled_by(size, index => Size(index)) }

pub fn reversal(size: Size) -> Route { straight(size).reversed() }

// Takes the inner letters and then the outer ones.
pub fn insertion(inner: Size, outer: Size, after: Size) -> Route {
  require 0 < after < outer

  places = straight(inner + outer)
  places[after..after + inner] + places[..after] + places[after + inner..]
}

// Keeps the marked letters in their order, and deletes the rest.
pub fn keeping(marks: [Bool]) -> Route {
  var places = Route(), next: Size = 0
  for is_kept in marks {
    places.push(if is_kept { next } else { none })
    if is_kept { next += 1 }
  }

  places
}

// Returns the items that the route keeps, in their new order, and then those that it deletes.
pub fn follow<T: Plain>(route: [Size?], items: [T]) -> (List<T>, List<T>) {
  require route.size == items.size

  // A route can't lose, repeat or invent an item.
  claim is_permutation(result.0 + result.1, items)

  var kept = List<(Size, T)>(), deleted = List<T>()
  for index, item in items {
    invariant is_permutation(kept.map(entry => entry.1) + deleted, items[..index])

    if route[index] is some(place) { kept.push((place, item)) } else { deleted.push(item) }
  }

  (kept.sorted_by(entry => entry.0).map(entry => entry.1), deleted)
}

// Counts the pairs of threads that change sides on their way to these places.
pub fn crossings(places: [Size]) -> Int {
  claim result == crossed_pairs(places)

  var total = 0
  for index, place in places { total += places[..index].count(earlier => earlier > place) }
  total
}

pub spec fn crossed_pairs(places: [Size]) -> Int {
  last = places.last() else return 0
  others = places[..places.size - 1]
  crossed_pairs(others) + others.count(other => other > last)
}

expect follow([2, none, 0, 1], [10, 11, 12, 13]) == ([12, 13, 10], [11])
expect reversal(3) == [2, 1, 0] and insertion(2, 3, 1) == [1, 2, 0, 3, 4]
expect keeping([true, false, true]) == [0, none, 1]
expect crossings([]) == 0 and crossings([0, 1, 2]) == 0
expect crossings([1, 2, 0]) == 2 and crossings([3, 2, 1, 0]) == 6
