// Why a patch's front and back stay in opposite camps, as clashes join their sets.
part of facing

spec fn other_side(side: Int) -> Int {
  if side % 2 == 0 { side + 1 } else { side - 1 }
}

// What becomes of a set's root when the sets of a and b are joined.
spec fn joined(root: Int, a: Int, b: Int) -> Int {
  if root == a or root == b { min(a, b) } else { root }
}

spec fn after_clash(root: Int, front: Int, other: Int) -> Int {
  (back, other_back) = (other_side(front), other_side(other))
  joined(
    joined(root, front, other_back),
    joined(back, front, other_back),
    joined(other, front, other_back),
  )
}

proof fn stays_paired(root: Int, front: Int, other: Int) {
  require front != other, root >= 0, front >= 0, other >= 0
  claim after_clash(other_side(root), front, other) == other_side(after_clash(root, front, other))
}
