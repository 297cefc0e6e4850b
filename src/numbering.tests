test "each item's number is its place among the different ones" (items: List<u8>) {
  var numbering = Numbering<u8>.new(), different = List<u8>()
  for item in items {
    different.push_unique(item)
    number = numbering.number(item)
    expect number == different.find(item) and numbering.item(number) == item
  }

  expect numbering.size() == different.size and numbering.into_list() == different
}
