fn household(index: Size) -> Household {
  Household { neighborhood: "elm", group: :low, income: index }
}

test "a snapshot has the households of its time, on either side of a page's end" {
  count = each(0, 1, page_size - 1, page_size, page_size + 1, 2 * page_size, 2 * page_size + 1)
  var pages = Pages()
  for index in 0..count { pages.push(household(index)) }
  snapshot = pages.snapshot()
  pages.push(household(count))

  expect List.filled_by(pages.size(), index => pages.at(index))
    == List.filled_by(count + 1, household)
  var kept = List<Household>()
  for number in 0..snapshot.page_count() { kept.extend(snapshot.page(number)) }
  expect kept == List.filled_by(count, household)
}
