// Finds items by their keys. Items are numbered from 0, in the order in which they were added.

pub type Index { pub readonly size: Size = 0, items_by_key: Map<Text, List<Size>> = Map() }

pub fn Index.new() -> Index { Index {} }

// Adds the next item.
pub fn Index.add(edit self, keys: [Text]) {
  for key in keys {
    edit items = @items_by_key.get_or_insert(key, [])
    if items.last() != @size { items.push(@size) }
  }

  @size += 1
}

// Returns the items that have this key, in ascending order.
pub fn Index.with_key(self, key: Str) -> [Size] {
  if @items_by_key.get(key) is some(items) { items } else { [] }
}

// Returns the items that have all of these keys, in ascending order. It starts from the rarest key,
// so a common one costs little, and a repeated one costs nothing.
pub fn Index.with_all(self, keys: [Text]) -> List<Size> {
  rarest = keys.min_by(key => @with_key(key).size) else return []
  var found = copy @with_key(rarest)
  for key in Set.of(keys) {
    if key == rarest { continue }
    items = @with_key(key)
    found.retain(item => is_among(item, items))
  }

  found
}

// `items` is in ascending order.
pub fn is_among(item: Size, items: [Size]) -> Bool {
  items.get(items.partition_point(other => other < item)) == item
}

test "an item is listed once under each of its keys" {
  var index = Index.new()
  index.add(["a", "b", "a"])
  index.add([])
  index.add(["a"])
  expect index.with_key("a") == [0, 2] and index.with_key("b") == [0]
  expect index.with_key("c").is_empty()
}

type Key = a | b | c | d

test "a search finds the same items as a scan" (items: List<List<Key>>, wanted: List<Key>) {
  var index = Index.new(), expected = List<Size>()
  for at, keys in items {
    index.add(keys.map(key => copy key.name))
    if not wanted.is_empty() and wanted.all(key => keys.has(key)) { expected.push(at) }
  }

  expect index.with_all(wanted.map(key => copy key.name)) == expected
}
