// An ordered map that costs nothing to copy, which is what makes a savepoint cheap. It's an AVL
// tree whose nodes never change: an edit builds a new path from the root, and shares the rest.

pub data Entry<K, V> { key: K, row: V }

pub type Tree<K: Ordered + Copy + Owned, V: Copy + Owned> { root: Frozen<Node<K, V>>? = none }

type Node<K: Ordered + Copy + Owned, V: Copy + Owned> {
  left: Tree<K, V>,
  entry: Frozen<Entry<K, V>>,
  right: Tree<K, V>,
  height: Size,
}
  claim @left.is_below(@entry.key) and @right.is_above(@entry.key)

// The row that a key has. Claims use this in place of `get`.
pub spec fn Tree.at(self, key: K) -> V? {
  node = @root else return none
  if key < node.entry.key { return node.left.at(key) }
  if node.entry.key < key { return node.right.at(key) }
  node.entry.row
}

spec fn Tree.is_below(self, limit: K) -> Bool {
  every key: K { @at(key) is none or key < limit }
}

spec fn Tree.is_above(self, limit: K) -> Bool {
  every key: K { @at(key) is none or limit < key }
}

pub fn Tree.new<K: Ordered + Copy + Owned, V: Copy + Owned>() -> Tree<K, V> {
  claim every key: K { result.at(key) is none }

  Tree {}
}

// ## Reading

pub fn Tree.is_empty(self) -> Bool {
  claim result == every key: K { @at(key) is none }

  @root is none
}

// The entry is shared with the tree, so a large row isn't copied.
pub fn Tree.entry(self, key: K) -> Frozen<Entry<K, V>>? {
  claim identical(result?.row, @at(key))
  claim if result is some(found) { found.key == key }

  node = @root else return none
  if key < node.entry.key { return node.left.entry(key) }
  if node.entry.key < key { return node.right.entry(key) }
  node.entry
}

pub fn Tree.get(self, key: K) -> V? {
  claim identical(result, @at(key))

  @entry(key)?.row
}

pub fn Tree.has(self, key: K) -> Bool {
  claim result == (@at(key) is not none)

  node = @root else return false
  if key < node.entry.key { return node.left.has(key) }
  if node.entry.key < key { return node.right.has(key) }
  true
}

// The entry with the least key that's greater than `key`.
pub fn Tree.after(self, key: K) -> Frozen<Entry<K, V>>? {
  claim if result is some(found) {
    key < found.key and identical(@at(found.key), some(found.row))
  }

  claim every other: K {
    if key < other and @at(other) is not none { result is some(found) and found.key <= other }
  }

  node = @root else return none
  if key < node.entry.key { node.left.after(key) else node.entry } else { node.right.after(key) }
}

// The entry with the greatest key that's less than `key`.
pub fn Tree.before(self, key: K) -> Frozen<Entry<K, V>>? {
  claim if result is some(found) {
    found.key < key and identical(@at(found.key), some(found.row))
  }

  claim every other: K {
    if other < key and @at(other) is not none { result is some(found) and other <= found.key }
  }

  node = @root else return none
  if node.entry.key < key { node.right.before(key) else node.entry } else { node.left.before(key) }
}

// ## Editing

pub fn Tree.put(edit self, take key: K, take row: V) {
  claim identical(@at(old key), some(old row))
  claim every other: K {
    other == old key or identical(@at(other), (old self).at(other))
  }

  self = @adding(Frozen.of(Entry { key, row }))
}

pub fn Tree.remove(edit self, key: K) {
  claim @at(key) is none
  claim every other: K { other == key or identical(@at(other), (old self).at(other)) }

  self = @without(key)
}

// Copies a key's entry, and the nodes that lead to it, to new memory. Does nothing if there's none.
pub fn Tree.renew(edit self, key: K) {
  claim every other: K { identical(@at(other), (old self).at(other)) }

  found = @entry(key) else return
  @put(key, found.row)
}

fn Tree.adding(self, entry: Frozen<Entry<K, V>>) -> Tree<K, V> {
  claim every key: K {
    identical(result.at(key), if key == entry.key { some(entry.row) } else { @at(key) })
  }

  node = @root else return joined(Tree {}, entry, Tree {})
  if entry.key < node.entry.key {
    return balanced(node.left.adding(entry), node.entry, node.right)
  }

  if node.entry.key < entry.key {
    return balanced(node.left, node.entry, node.right.adding(entry))
  }

  joined(node.left, entry, node.right)
}

fn Tree.without(self, key: K) -> Tree<K, V> {
  claim every other: K {
    identical(result.at(other), if other == key { none } else { @at(other) })
  }

  node = @root else return Tree {}
  if key < node.entry.key {
    return balanced(node.left.without(key), node.entry, node.right)
  }

  if node.entry.key < key {
    return balanced(node.left, node.entry, node.right.without(key))
  }

  next = node.right.after(key) else return node.left
  balanced(node.left, next, node.right.without(next.key))
}

// ## Building nodes

fn Tree.height(self) -> Size { @root?.height else 0 }

spec fn Tree.is_union(self, left: Tree<K, V>, entry: Entry<K, V>, right: Tree<K, V>) -> Bool {
  every key: K {
    if key < entry.key {
      identical(@at(key), left.at(key))
    } else if entry.key < key {
      identical(@at(key), right.at(key))
    } else {
      identical(@at(key), some(entry.row))
    }
  }
}

fn joined<K: Ordered + Copy + Owned, V: Copy + Owned>(
  take left: Tree<K, V>,
  take entry: Frozen<Entry<K, V>>,
  take right: Tree<K, V>,
) -> Tree<K, V> {
  proved require left.is_below(entry.key) and right.is_above(entry.key)
  claim result.is_union(old left, (old entry).value, old right)

  height = 1 + max(left.height(), right.height())
  Tree { root: Frozen.of(Node { left, entry, right, height }) }
}

// Like `joined`, but rotates if one side is two levels taller.
fn balanced<K: Ordered + Copy + Owned, V: Copy + Owned>(
  take left: Tree<K, V>,
  take entry: Frozen<Entry<K, V>>,
  take right: Tree<K, V>,
) -> Tree<K, V> {
  proved require left.is_below(entry.key) and right.is_above(entry.key)
  claim result.is_union(old left, (old entry).value, old right)

  if left.height() > right.height() + 1 and left.root is some(tall) {
    prove left.at(tall.entry.key) is not none
    if tall.right.height() > tall.left.height() and tall.right.root is some(inner) {
      prove tall.right.at(inner.entry.key) is not none and left.at(inner.entry.key) is not none
      new_left = joined(tall.left, tall.entry, inner.left)
      return joined(new_left, inner.entry, joined(inner.right, entry, right))
    }

    return joined(tall.left, tall.entry, joined(tall.right, entry, right))
  }

  if right.height() > left.height() + 1 and right.root is some(tall) {
    prove right.at(tall.entry.key) is not none
    if tall.left.height() > tall.right.height() and tall.left.root is some(inner) {
      prove tall.left.at(inner.entry.key) is not none and right.at(inner.entry.key) is not none
      new_right = joined(inner.right, tall.entry, tall.right)
      return joined(joined(left, entry, inner.left), inner.entry, new_right)
    }

    return joined(joined(left, entry, tall.left), tall.entry, tall.right)
  }

  joined(left, entry, right)
}
