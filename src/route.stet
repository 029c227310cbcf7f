// Every operation is a route: it sends each letter that it takes to a place in its result, or
// deletes it.
part proofs/route

// One entry for each letter taken, from left to right. A deleted letter has none.
pub type Route = List<Size?>

// The kept letters go to the first places, and no two go to the same one.
pub spec fn is_sound(route: [Size?]) -> Bool {
  every i in 0..route.size {
    if route[i] is some(place) {
      place < kept_count(route) and every j in 0..i { route[j] != route[i] }
    }
  }
}

pub spec fn kept_count(route: [Size?]) -> Int { route.count(place => place is not none) }

// Each item that the route keeps is at its place in `kept`, which has no room for anything else.
pub spec fn sends<T: Exact>(route: [Size?], items: [T], kept: [T]) -> Bool {
  route.size == items.size and kept.size == kept_count(route) and every i in 0..route.size {
    if route[i] is some(place) { place < kept.size and identical(kept[place], items[i]) }
  }
}

// The marked items, in their order.
pub spec fn picked<T: Exact>(marks: [Bool], items: [T]) -> [T] {
  if marks.size == 0 or marks.size != items.size { return [] }
  last = marks.size - 1
  picked(marks[..last], items[..last]) + if marks[last] { [items[last]] } else { [] }
}

pub fn straight(size: Size) -> Route {
  claim is_sound(result) and kept_count(result) == size

  List.filled_by(size, index => Size(index))
}

pub fn reversal(size: Size) -> Route {
  claim is_sound(result) and kept_count(result) == size

  straight(size).reversed()
}

// Takes the inner letters and then the outer ones.
pub fn insertion(inner: Size, outer: Size, after: Size) -> Route {
  require 0 < after < outer
  claim is_sound(result) and kept_count(result) == inner + outer

  places = straight(inner + outer)
  places[after..after + inner] + places[..after] + places[after + inner..]
}

// Takes the letters that name the old ones, then the fresh ones, and then the whole, whose letters
// from `start` up to `end` give way.
pub fn replacement(named: Size, fresh: Size, whole: Size, start: Size, end: Size) -> Route {
  require start <= end <= whole
  claim is_sound(result) and kept_count(result) == whole - (end - start) + fresh

  places = straight(whole - (end - start) + fresh)
  ending(named)
    + places[start..start + fresh]
    + places[..start]
    + ending(end - start)
    + places[start + fresh..]
}

fn ending(size: Size) -> Route { List.filled(size, none) }

// Moves the letters from `start` up to `end`, so that `place` of the others come before them.
pub fn shift(size: Size, start: Size, end: Size, place: Size) -> Route {
  require start <= end <= size, place + (end - start) <= size
  claim is_sound(result) and kept_count(result) == size

  places = straight(size)
  after = place + (end - start)
  others = places[..place] + places[after..]
  others[..start] + places[place..after] + others[start..]
}

// Keeps the marked letters in their order, and deletes the rest.
pub fn keeping(marks: [Bool]) -> Route {
  claim is_sound(result) and closes_up(marks, result)

  var places = Route(), next: Size = 0
  for index, is_kept in marks {
    invariant is_sound(places) and closes_up(marks[..index], places) and next == kept_count(places)

    places.push(if is_kept { next } else { none })
    if is_kept { next += 1 }
  }

  places
}

// A kept letter's place is the number of kept letters before it.
pub spec fn closes_up(marks: [Bool], route: [Size?]) -> Bool {
  route.size == marks.size and every i in 0..marks.size {
    if route[i] is some(place) {
      marks[i] and place == kept_count(route[..i])
    } else {
      not marks[i]
    }
  }
}

// Returns the items that the route keeps, in their new order, and then those that it deletes.
pub fn follow<T: Plain>(route: [Size?], items: [T]) -> (List<T>, List<T>) {
  require route.size == items.size

  // A route can't lose, repeat or invent an item.
  claim is_permutation(result.0 + result.1, items)

  // Each kept item is where the route says, and the deleted ones are those that it gives no place.
  claim if is_sound(route) { sends(route, items, result.0) }
  claim identical(result.1, picked(route.map(place => place is none), items))

  var kept = List<(Size, T)>(), deleted = List<T>()
  for index, item in items {
    invariant is_permutation(kept.map(entry => entry.1) + deleted, items[..index])
    invariant identical(deleted, picked(route.map(place => place is none)[..index], items[..index]))
    invariant kept.size == kept_count(route[..index])
    invariant every i in 0..index {
      if route[i] is some(place) {
        any entry in kept { entry.0 == place and identical(entry.1, items[i]) }
      }
    }

    invariant every entry in kept {
      any i in 0..index { route[i] == entry.0 }
    }

    invariant if is_sound(route) { kept.all_distinct(entry => entry.0) }

    if route[index] is some(place) { kept.push((place, item)) } else { deleted.push(item) }
  }

  spec unsorted = kept
  kept.sort_by(entry => entry.0)

  // There are as many places as items and no two are the same, so sorting puts each at its own.
  prove if is_sound(route) {
    every at in 0..kept.size { kept[at].0 == at }
  } by {
    permutation_distinct(kept, unsorted, entry => entry.0)
    prove every entry in unsorted { entry.0 < kept.size }
    prove every at in 0..kept.size { kept[at].0 == at } by {
      rises(kept.map(entry => entry.0), 0, at)
      rises(kept.map(entry => entry.0), at, kept.size - 1)
    }
  }

  (kept.map(entry => entry.1), deleted)
}

// What following each kind of route does. Threads are numbers, so these tell the copies of a
// repeated letter apart.
pub proof fn a_straight_route_moves_nothing(threads: [Size]) {
  claim follow(straight(threads.size), threads).0 == threads
}

pub proof fn a_reversal_reverses(threads: [Size]) {
  claim follow(reversal(threads.size), threads).0 == threads.reversed()
}

pub proof fn an_insertion_goes_inside(threads: [Size], inner: [Size], outer: [Size], after: Size) {
  require threads == inner + outer, 0 < after < outer.size
  claim if insertion(inner.size, outer.size, after) returns route {
    follow(route, threads).0 == outer[..after] + inner + outer[after..]
  }
}

pub proof fn a_replacement_stands_in_place(
  threads: [Size],
  named: [Size],
  fresh: [Size],
  whole: [Size],
  start: Size,
  end: Size,
) {
  require threads == named + fresh + whole, start <= end <= whole.size
  claim if replacement(named.size, fresh.size, whole.size, start, end) returns route {
    follow(route, threads).0 == whole[..start] + fresh + whole[end..]
  }
}

pub proof fn a_move_keeps_the_rest_in_order(threads: [Size], start: Size, end: Size, place: Size) {
  require start <= end <= threads.size, place + (end - start) <= threads.size

  spec rest = threads[..start] + threads[end..]
  claim follow(shift(threads.size, start, end, place), threads).0
    == rest[..place] + threads[start..end] + rest[place..]
}

pub proof fn a_deletion_keeps_the_rest_in_order(marks: [Bool], threads: [Size]) {
  require marks.size == threads.size
  claim follow(keeping(marks), threads).0 == picked(marks, threads)

  closing_up_picks(marks, keeping(marks), threads)
  one_result(keeping(marks), threads, follow(keeping(marks), threads).0, picked(marks, threads))
}

// Counts the pairs of threads that change sides on their way to these places.
pub fn crossings(places: [Size]) -> Int {
  claim result == crossed_pairs(places)

  var total = 0
  for index, place in places { total += places[..index].count(earlier => earlier > place) }
  total
}

pub spec fn crossed_pairs(places: [Size]) -> Int {
  last = places.last() else return 0
  others = places[..places.size - 1]
  crossed_pairs(others) + others.count(other => other > last)
}

expect follow([2, none, 0, 1], [10, 11, 12, 13]) == ([12, 13, 10], [11])
expect reversal(3) == [2, 1, 0] and insertion(2, 3, 1) == [1, 2, 0, 3, 4]
expect replacement(1, 2, 3, 1, 2) == [none, 1, 2, 0, none, 3]
expect shift(4, 1, 3, 0) == [2, 0, 1, 3] and shift(4, 0, 1, 2) == [2, 0, 1, 3]
expect keeping([true, false, true]) == [0, none, 1]
expect crossings([]) == 0 and crossings([0, 1, 2]) == 0
expect crossings([1, 2, 0]) == 2 and crossings([3, 2, 1, 0]) == 6
