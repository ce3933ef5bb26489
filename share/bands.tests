// Returns each band's first year, last year and size, for people with these years of experience.
fn shape(experience: [Years]) -> List<(Int, Int, Int)> {
  build(experience.map(years => Figures { years, pay: 50_000 }))
    .map(band => (Int(band.from), Int(band.to), Int(band.people)))
}

test "fewer than five entries make no band, and five make one" {
  expect shape([]) == []
  expect shape([1, 2, 3, 4]) == []
  expect shape([7, 7, 9, 30, 8]) == [(0, 60, 5)]
}

test "a band ends at the first year that brings it to five" {
  expect shape([0, 1, 2, 3, 4, 9, 10, 11, 12, 13, 14]) == [(0, 4, 5), (5, 60, 6)]
}

test "a short final band joins the previous one" {
  expect shape([0, 0, 0, 0, 0, 1, 1, 1, 2, 2, 20, 21, 22, 23]) == [(0, 0, 5), (1, 60, 9)]
}

test "people with the same experience are never split" {
  expect shape([1, 1, 1, 1, 2, 2, 2, 3, 3, 3]) == [(0, 60, 10)]
}

test "the most experience allowed can be a band by itself" {
  expect shape([59, 59, 59, 59, 59, 60, 60, 60, 60, 60]) == [(0, 59, 5), (60, 60, 5)]
}

// Follows the brief word for word: it fills groups one person at a time, and then merges the last.
fn groups_by_the_brief(entries: [Figures]) -> List<List<Figures>> {
  var groups = List<List<Figures>>(), filling = List<Figures>()
  for entry in entries.sorted_by(it => it.years) {
    if filling.size >= 5 and filling.last()?.years != entry.years {
      groups.push(replace(edit filling, []))
    }

    filling.push(entry)
  }

  if filling.size < 5 { filling = (groups.pop() else return []) + filling }
  groups.push(filling)
  groups
}

test "the bands are the groups that the brief describes" (drawn: List<Figures>) {
  // A narrow spread of years makes ties common.
  spread = each(4, 12, 61)
  entries = drawn.map(it => Figures { years: it.years % spread, pay: it.pay })
  (bands, groups) = (build(entries), groups_by_the_brief(entries))
  expect bands.size == groups.size
  for i, group in groups {
    expect bands[i].people == group.size and group.all(entry => bands[i].covers(entry.years))
    expect 2 * group.count(entry => entry.pay < bands[i].median + 500) >= group.size
    expect 2 * group.count(entry => entry.pay >= bands[i].median - 500) >= group.size
  }
}

test "a large association gets a band for every year" {
  found = shape(List.filled_by(61_000, i => Years(i % 61)))
  expect found == List.filled_by(61, years => (Int(years), Int(years), 1_000))
}
