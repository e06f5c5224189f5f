type Step = insert(at: u8) | remove(at: u8)

fn numbered(number: Size) -> Player { Player { name: "p{number}", score: 0 } }

fn height(tree: Tree) -> Int {
  :node(node) = tree else return 0
  1 + max(height(node.left), height(node.right))
}

test "a tree behaves as a list does" (steps: List<Step>, start: u8, end: u8) {
  var tree = Tree.empty, list = List<Player>()
  for number, step in steps {
    match step {
      :insert(at) => {
        position = at % (list.size + 1)
        tree = inserted(tree, position, numbered(number))
        list.insert(position, numbered(number))
      }
      :remove(at) => {
        if list.is_empty() { continue }
        (rest, gone) = removed(tree, at % list.size)
        tree = rest
        expect gone == list.remove(at % list.size)
      }
    }

    expect tree.slice(0, tree.size()) == list
    last = end % (list.size + 1)
    expect tree.slice(start % (last + 1), last) == list[start % (last + 1)..last]
  }
}

test "a tree stays shallow, wherever the players are added and removed" {
  halves = each(0, 1, 2)  // At the front, in the middle, or at the back.
  var tree = Tree.empty
  for number in 0..4000 { tree = inserted(tree, number * halves / 2, numbered(number)) }
  expect height(tree) <= 20

  while tree.size() > 30 { tree = removed(tree, (tree.size() - 1) * halves / 2).0 }
  expect height(tree) <= 9
}
