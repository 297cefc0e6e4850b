// Gives each different item a number, counting from 0 in the order that they're first seen.

// An item's number is its position. A Set would take two lookups to number a new item.
pub type Numbering<T: Key> { items: Map<T, ()> }

pub fn Numbering.new<T: Key>() -> Numbering<T> { Numbering { items: Map() } }

// An item that hasn't been seen gets the next number.
pub inline fn Numbering.number<T: Key + Copy>(edit self, item: read T) -> Int {
  from item

  @items.position_or_insert(item, ())
}

pub inline fn Numbering.size(self) -> Size { @items.size }

pub inline fn Numbering.item(self, number: Int) -> read T { @items.key_at(number) }

// The items, by their numbers. They're moved and not copied, since they may be large.
pub fn Numbering.into_list(take self) -> List<T> {
  claim result.size == (old self).size()
  claim every number, item in result { item == (old self).item(number) }

  var list = List<T>()
  for (item, _) in take (take @items).into_list() { list.push(item) }
  list
}
