// Why looking up the places' members lists each defect once.
part of report

spec fn copies(entry: PlaceEntry, place: Place, all: [Defect]) -> Bool {
  entry.defects.size == place.members.size and every nth, index in place.members {
    0 <= index < all.size and identical(entry.defects[nth], all[index])
  }
}

proof fn lists_each_once(entries: [PlaceEntry], grouped: [Place], all: [Defect]) {
  require entries.size == grouped.size
  require every rank, place in grouped { copies(entries[rank], place, all) }
  require every index in 0..all.size { places.times_listed(grouped, index) == 1 }
  claim is_permutation(listed(entries), all)

  indexes = grouped.flat_map(place => place.members)
  lists_members(entries, grouped, all)
  range_has_each_once(all.size)
  prove is_permutation(indexes, range_list(0, all.size))

  if all.size > 0 {
    prove identical(indexes.map(index => all.get(index) else all[0]), listed(entries))
  }
}

proof fn lists_members(entries: [PlaceEntry], grouped: [Place], all: [Defect]) {
  require entries.size == grouped.size
  require every rank, place in grouped { copies(entries[rank], place, all) }
  claim listed(entries).size == grouped.flat_map(place => place.members).size
  claim every nth, index in grouped.flat_map(place => place.members) {
    0 <= index < all.size and identical(listed(entries)[nth], all[index])
  }

  claim every index in 0..all.size {
    grouped.flat_map(place => place.members).count_of(index) == places.times_listed(grouped, index)
  }

  if grouped.size > 0 {
    lists_members(entries[..entries.size - 1], grouped[..grouped.size - 1], all)
  }
}

proof fn range_has_each_once(size: Int) {
  require size >= 0
  claim every index: Int {
    range_list(0, size).count_of(index) == Int(0 <= index < size)
  }

  if size > 0 { range_has_each_once(size - 1) }
}
