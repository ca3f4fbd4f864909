fn is_balanced(tree: Tree<Int, Int>) -> Bool {
  node = tree.root else return true
  (node.left.height() - node.right.height()).abs() <= 1
    and is_balanced(node.left)
    and is_balanced(node.right)
}

type SmallKey = Int where 0 <= it < 24
type Edit = put(SmallKey, Int) | remove(SmallKey)

test "a tree agrees with a Map, and stays balanced" (edits: List<Edit>) {
  var tree = Tree<Int, Int>.new(), model = Map<Int, Int>()
  for step in edits {
    match step {
      :put(key, row) => {
        tree.put(key, row)
        model[key] = row
      }
      :remove(key) => {
        tree.remove(key)
        model.swap_remove(key)
      }
    }

    expect is_balanced(tree)
  }

  for key in 0..24 {
    expect tree.get(key) == model.get(key) and tree.has(key) == model.has(key)
    expect tree.after(key)?.key == model.keys().filter(other => other > key).min()
    expect tree.before(key)?.key == model.keys().filter(other => other < key).max()
  }
}

test "a large tree stays balanced, and a copy of it keeps its rows" {
  stride = each(1, 1008, 389)
  var tree = Tree<Int, Int>.new()
  for i in 0..1009 { tree.put(i * stride % 1009, i) }
  earlier = copy tree
  for key in 0..900 { tree.remove(key) }

  expect is_balanced(earlier) and is_balanced(tree)
  for key in 0..1009 { expect earlier.has(key) and tree.has(key) == (key >= 900) }
}
