type FewIds = Int where 0 <= it < 6

fn rising(ids: [FewIds]) -> List<Id> { Set.of(ids.map(id => Id(id))).keys().sorted() }

test "IdSets agrees with a plain list of sets" (lists: List<List<FewIds>>, asked: List<FewIds>) {
  var sets = IdSets.new(), plain = List<List<Id>>()
  ids = rising(asked)
  for list in lists {
    sets.add(rising(list))
    plain.push(rising(list))
    sets.update_index()
    expect sets.has(ids) == plain.has(ids) and plain.all(each => sets.has(each))
    expect sets.common == plain[0].filter(id => plain.all(each => each.has(id)))
    expect sets.uncommon(ids) == ids.filter(id => not plain.all(each => each.has(id)))
    for at, each in plain {
      expect sets.lacks(at, ids) == ids.filter(id => not each.has(id))
    }
  }
}

test "an id takes no room until a set has lacked it" {
  var sets = IdSets.new()
  lists: List<List<Id>> = [[0, 1, 2, 3], [0, 2, 3, 4], [0, 1, 2], [0, 2, 3]]
  for ids in lists { sets.add(ids) }
  expect sets.others == [4, 1, 3]
}

// Returns two different pairs of ids that have the same hash.
fn collision() -> (List<Id>, List<Id>) {
  var pairs = Map<Summary, List<Id>>()
  for high in 1..2000 {
    for low in 0..high {
      pair: List<Id> = [Id(low), Id(high)]
      other = pairs.get_or_insert(summary_of(pair), pair)
      if other != pair { return (other, pair) }
    }
  }

  panic("two million pairs should have one")
}

test "sets with the same hash are told apart" {
  (first, second) = collision()
  var sets = IdSets.new()
  sets.add(first)
  sets.update_index()
  expect sets.has(first) and not sets.has(second)
  sets.add(second)
  sets.update_index()
  expect sets.has(first) and sets.has(second)
}
