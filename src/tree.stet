// A counted tree: a list of players in which reaching, adding or removing the player at any
// position takes logarithmic time. Each node counts the players below it, and the same counts keep
// the tree balanced (a weight-balanced tree, with Hirai and Yamamoto's parameters 3 and 2).
//
// It deals only in positions. ranking.stet decides which position a player belongs at.
must only panic explicitly

import ./players { Player }

pub type Tree = empty | node(Node)

pub type Node {
  pub readonly left: Tree,
  pub readonly player: Player,
  pub readonly right: Tree,
  count: Size,
}
  claim @count == items(@left).size + 1 + items(@right).size
  claim is_balanced(items(@left).size, items(@right).size)

// The list that a tree stands for.
pub spec fn items(tree: Tree) -> [Player] {
  match tree {
    :empty => []
    :node(node) => items(node.left) + [node.player] + items(node.right)
  }
}

// Counting its empty subtrees, neither side of a node is over three times as large as the other.
spec fn is_balanced(left: Int, right: Int) -> Bool {
  left + 1 <= 3 * (right + 1) and right + 1 <= 3 * (left + 1)
}

// Two sides were balanced, and then one of them gained or lost a player.
spec fn is_nearly_balanced(left: Int, right: Int) -> Bool {
  is_balanced(left, right)
    or (left > 0 and is_balanced(left - 1, right))
    or (right > 0 and is_balanced(left, right - 1))
    or is_balanced(left + 1, right)
    or is_balanced(left, right + 1)
}

pub fn Tree.size(self) -> Size {
  claim result == items(self).size

  match self {
    :empty => 0
    :node(node) => node.count
  }
}

// Returns the players from position `start` up to `end`.
pub fn Tree.slice(self, start: Size, end: Size) -> List<Player> {
  proved require start <= end <= items(self).size
  claim result == items(self)[start..end]

  var found = List<Player>()
  @collect(start, end, edit found)
  found
}

fn Tree.collect(self, start: Size, end: Size, edit found: List<Player>) {
  proved require start <= end <= items(self).size
  claim found == old found + items(self)[start..end]

  :node(node) = self else return
  middle = node.left.size()
  if start < middle { node.left.collect(start, min(end, middle), edit found) }
  if start <= middle < end { found.push(node.player) }
  if end > middle + 1 {
    node.right.collect(max(start - middle - 1, 0), end - middle - 1, edit found)
  }
}

pub fn inserted(take tree: Tree, at: Size, take new: Player) -> Tree {
  proved require at <= items(tree).size
  claim items(result) == items(tree)[..at] + [new] + items(tree)[at..]

  :node(Node { left, player, right, .. }) = take tree else return join(:empty, new, :empty)
  middle = left.size()
  if at <= middle {
    rebalance(inserted(left, at, new), player, right)
  } else {
    rebalance(left, player, inserted(right, at - middle - 1, new))
  }
}

// Returns the rest of the tree, and the player who was at that position.
pub fn removed(take tree: Tree, at: Size) -> (Tree, Player) {
  proved require at < items(tree).size
  claim items(result.0) == items(tree)[..at] + items(tree)[at + 1..]
  claim result.1 == items(tree)[at]

  :node(Node { left, player, right, .. }) = take tree else never
  middle = left.size()
  if at < middle {
    (rest, gone) = removed(left, at)
    (rebalance(rest, player, right), gone)
  } else if at > middle {
    (rest, gone) = removed(right, at - middle - 1)
    (rebalance(left, player, rest), gone)
  } else if right is :empty {
    (left, player)
  } else {
    (rest, next) = removed(right, 0)
    (rebalance(left, next, rest), player)
  }
}

fn rebalance(take left: Tree, take player: Player, take right: Tree) -> Tree {
  proved require is_nearly_balanced(items(left).size, items(right).size)
  claim items(result) == items(left) + [player] + items(right)

  if weight(right) > 3 * weight(left) {
    :node(Node { left: inner, player: pivot, right: outer, .. }) = take right else never
    if weight(inner) < 2 * weight(outer) { return join(join(left, player, inner), pivot, outer) }
    :node(Node { left: before, player: root, right: after, .. }) = take inner else never
    join(join(left, player, before), root, join(after, pivot, outer))
  } else if weight(left) > 3 * weight(right) {
    :node(Node { left: outer, player: pivot, right: inner, .. }) = take left else never
    if weight(inner) < 2 * weight(outer) { return join(outer, pivot, join(inner, player, right)) }
    :node(Node { left: before, player: root, right: after, .. }) = take inner else never
    join(join(outer, pivot, before), root, join(after, player, right))
  } else {
    join(left, player, right)
  }
}

fn weight(tree: Tree) -> Int { tree.size() + 1 }

fn join(take left: Tree, take player: Player, take right: Tree) -> Tree {
  proved require is_balanced(items(left).size, items(right).size)
  claim items(result) == items(left) + [player] + items(right)

  count = Size.of(left.size() + 1 + right.size()) else panic("every node is in memory")
  :node(Node { left, player, right, count })
}
