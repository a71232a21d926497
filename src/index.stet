// Finds items by their keys. Items are numbered from 0, in the order in which they were added.

pub type Index { pub readonly size: Size = 0, items_by_key: Map<Text, List<Size>> = Map() }

pub fn Index.new() -> Index { Index {} }

// Adds the next item.
pub fn Index.add(edit self, keys: [Text]) {
  for key in keys {
    edit items = @items_by_key.get_or_insert(key, [])
    if items.last() != @size { items.push(@size) }
  }

  @size += 1
}

// Returns the items that have this key, in ascending order.
pub fn Index.with_key(self, key: Str) -> [Size] {
  if @items_by_key.get(key) is some(items) { items } else { [] }
}

test "an item is listed once under each of its keys" {
  var index = Index.new()
  index.add(["a", "b", "a"])
  index.add([])
  index.add(["a"])
  expect index.with_key("a") == [0, 2] and index.with_key("b") == [0]
  expect index.with_key("c").is_empty()
}
