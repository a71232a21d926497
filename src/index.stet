// Finds items by their keys. Items are numbered from 0, in the order in which they were added.

pub type Index { pub readonly size: Size = 0, items_by_key: Map<Text, List<Size>> = Map() }
  claim every _, items in @items_by_key {
    is_ascending(items) and every item in items { item < @size }
  }

pub spec fn is_ascending(items: [Size]) -> Bool {
  every i in 0..items.size {
    every j in i + 1..items.size { items[i] < items[j] }
  }
}

pub fn Index.new() -> Index { Index {} }

// Adds the next item.
pub fn Index.add(edit self, keys: [Text]) {
  claim @size == old @size + 1
  claim every key: Text {
    @with_key(key) == (old self).with_key(key) + if keys.has(key) { [old @size] } else { [] }
  }

  item = @size
  @size += 1
  for at, key in keys {
    invariant every other: Text {
      @with_key(other)
        == (old self).with_key(other) + if keys[..at].has(other) { [old @size] } else { [] }
    }

    edit items = @items_by_key.get_or_insert(key, [])
    if items.last() != item { items.push(item) }
  }
}

pub fn Index.keys(self) -> List<Text> { @items_by_key.keys() }

// Returns the items that have this key.
pub fn Index.with_key(self, key: Str) -> [Size] {
  claim is_ascending(result) and every item in result { item < @size }

  if @items_by_key.get(key) is some(items) { items } else { [] }
}

// Returns the items that have all of these keys, in ascending order, and only those that are
// `among` some others if those are given. It starts from the rarest key, so a common one costs
// little, and a repeated one costs nothing.
pub fn Index.with_all(self, keys: [Text], among: [Size]? = none) -> List<Size> {
  proved require if among is some(items) { is_ascending(items) }
  claim is_ascending(result)
  claim every item: Size {
    result.has(item)
      == (keys.size > 0 and admits(among, item) and every key in keys { @with_key(key).has(item) })
  }

  rarest = keys.min_by(key => @with_key(key).size) else return []
  var found = match among {
    some(items) => intersection(items, @with_key(rarest))
    none => copy @with_key(rarest)
  }

  for at, key in keys {
    invariant every item: Size {
      found.has(item)
        == (@with_key(rarest).has(item)
          and admits(among, item)
          and every done in keys[..at] { @with_key(done).has(item) })
    }

    if key == rarest or keys[..at].has(key) { continue }
    found = intersection(found, @with_key(key))
  }

  found
}

pub spec fn admits(among: [Size]?, item: Size) -> Bool {
  items = among else return true
  items.has(item)
}

// This takes time by the size of the shorter list.
pub fn intersection(a: [Size], b: [Size]) -> List<Size> {
  proved require is_ascending(a), is_ascending(b)
  claim is_ascending(result)
  claim every item: Size { result.has(item) == (a.has(item) and b.has(item)) }

  if a.size <= b.size {
    a.filter(item => is_among(item, b))
  } else {
    b.filter(item => is_among(item, a))
  }
}

pub fn union(a: [Size], b: [Size]) -> List<Size> {
  proved require is_ascending(a), is_ascending(b)
  claim is_ascending(result)
  claim every item: Size { result.has(item) == (a.has(item) or b.has(item)) }

  var merged = List<Size>(), i = 0, j = 0
  while i < a.size and j < b.size {
    // All that's been merged is smaller than all that's left.
    invariant every item in merged {
      (i == a.size or item < a[i]) and (j == b.size or item < b[j])
    }

    next = min(a[i], b[j])
    merged.push(next)
    if a[i] == next { i += 1 }
    if b[j] == next { j += 1 }
  }

  merged.extend(if i < a.size { a[i..] } else { b[j..] })
  merged
}

pub fn is_among(item: Size, items: [Size]) -> Bool {
  proved require is_ascending(items)
  claim result == items.has(item)

  items.get(items.partition_point(other => other < item)) == item
}

test "an item is listed once under each of its keys" {
  var index = Index.new()
  index.add(["a", "b", "a"])
  index.add([])
  index.add(["a"])
  expect index.with_key("a") == [0, 2] and index.with_key("b") == [0]
  expect index.with_key("c").is_empty()
}

type Key = a | b | c | d

test "a search finds the same items as a scan" (items: List<List<Key>>, wanted: List<Key>) {
  var index = Index.new(), expected = List<Size>()
  for at, keys in items {
    index.add(keys.map(key => copy key.name))
    if not wanted.is_empty() and wanted.all(key => keys.has(key)) { expected.push(at) }
  }

  expect index.with_all(wanted.map(key => copy key.name)) == expected
}
