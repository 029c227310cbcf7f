// Lemmas about routes.
part of route

proof fn rises(places: [Size], from: Int, to: Int) {
  require 0 <= from <= to < places.size, every at in 1..places.size { places[at - 1] < places[at] }
  decreases to - from
  claim places[to] - places[from] >= to - from

  if from < to { rises(places, from, to - 1) }
}

// A sound route leaves no place empty, so it has only one result.
proof fn one_result<T: Exact>(route: [Size?], items: [T], a: [T], b: [T]) {
  require is_sound(route), sends(route, items, a), sends(route, items, b)
  claim identical(a, b)

  prove every place in 0..a.size { route.has(place) } by {
    pigeonhole_in_range(route.filter(entry => entry is not none), entry => entry else 0, 0, a.size)
  }
}

// Marks that pick the run `from..to`, and everything from `rest` on.
pub proof fn picking_runs<T: Exact>(marks: [Bool], items: [T], from: Int, to: Int, rest: Int) {
  require marks.size == items.size, 0 <= from <= to <= rest <= items.size
  require every at in 0..marks.size { marks[at] == (from <= at < to or at >= rest) }
  decreases marks.size
  claim identical(picked(marks, items), items[from..to] + items[rest..])

  last = marks.size - 1
  if last >= 0 {
    picking_runs(marks[..last], items[..last], min(from, last), min(to, last), min(rest, last))
  }
}

// Marks that pick nothing from the first items pick the same as their rest does.
pub proof fn picking_none_first<T: Exact>(all: [Bool], first: [T], marks: [Bool], items: [T]) {
  require marks.size == items.size, all.size == first.size + marks.size
  require all[first.size..] == marks, every at in 0..first.size { not all[at] }
  decreases marks.size
  claim identical(picked(all, first + items), picked(marks, items))

  last = marks.size - 1
  if last >= 0 {
    picking_none_first(all[..all.size - 1], first, marks[..last], items[..last])
  } else {
    picking_runs(all, first + items, 0, 0, all.size)
  }
}

proof fn closing_up_picks<T: Exact>(marks: [Bool], route: [Size?], items: [T]) {
  require closes_up(marks, route), marks.size == items.size
  claim sends(route, items, picked(marks, items))

  last = marks.size - 1
  if last >= 0 {
    closing_up_picks(marks[..last], route[..last], items[..last])
  }
}

pub proof fn keeps_picked(marks: [Bool], route: [Size?], letters: [Char]) {
  require is_sound(route), closes_up(marks, route)
  claim every kept: List<Char> {
    if sends(route, letters, kept) { kept == picked(marks, letters) }
  } by {
    closing_up_picks(marks, route, letters)
    one_result(route, letters, kept, picked(marks, letters))
  }
}

pub proof fn keeps_runs(route: [Size?], letters: [Char], from: Int, to: Int, rest: Int) {
  require 0 <= from <= to <= rest <= letters.size, is_sound(route)
  require closes_up(range_list(0, letters.size).map(at => from <= at < to or at >= rest), route)
  claim every kept: List<Char> {
    if sends(route, letters, kept) { kept == letters[from..to] + letters[rest..] }
  }

  marks = range_list(0, letters.size).map(at => from <= at < to or at >= rest)
  keeps_picked(marks, route, letters)
  picking_runs(marks, letters, from, to, rest)
}

pub proof fn only_reorders(route: [Size?], letters: [Char], kept: [Char]) {
  require is_sound(route), sends(route, letters, kept), not route.has(none)
  claim is_permutation(kept, letters)

  places = route.map(place => Int(place else 0))
  prove kept.size == letters.size
  all_places_once(places)
  permutation_map(range_list(0, kept.size), places, place => kept.get(place) else ' ')
  prove range_list(0, kept.size).map(place => kept.get(place) else ' ') == kept
  prove places.map(place => kept.get(place) else ' ') == letters
}

proof fn all_places_once(places: [Int]) {
  require places.all_distinct(other => other), every place in places { 0 <= place < places.size }
  claim is_permutation(range_list(0, places.size), places)

  all = range_list(0, places.size)
  pigeonhole_in_range(places, place => place, 0, places.size)
  prove every place in 0..places.size { all.count_of(place) == 1 and places.count_of(place) == 1 }
}

// A route stays sound when its operands' shares are put in another order.
pub proof fn rearranged_shares(way: [Size?], shares: [Route], order: [Size], drawn: [Size?]) {
  require is_sound(way), way == shares.flat_map(share => share)
  require every index in order { index < shares.size }
  require is_permutation(order.map(index => Int(index)), range_list(0, shares.size))
  require drawn == order.flat_map(index => shares[index])
  claim is_sound(drawn)

  indexes = order.map(index => Int(index))
  moved = indexes.map(index => shares.get(index) else [])
  flat_map_same(order, index => shares[index], moved, share => share)

  // A place is used as often as in all the shares together, whatever their order.
  prove every place in drawn + way { drawn.count_of(place) == way.count_of(place) } by {
    counted_in_shares(moved, place)
    counted_in_shares(shares, place)

    // Both counts are now sums over the same shares.
    permutation_sum(moved, shares, share => share.count_of(place))
  }

  sound_in_any_order(way, drawn)
}

proof fn counted_in_shares(shares: [Route], place: Size?) {
  claim shares.flat_map(share => share).count_of(place)
    == shares.sum(share => share.count_of(place))
}

proof fn sound_in_any_order(way: [Size?], drawn: [Size?]) {
  require is_sound(way), is_permutation(drawn, way)
  claim is_sound(drawn)
}
