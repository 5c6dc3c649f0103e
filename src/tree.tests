import ./notation

// Its rules are at 0 to 3.
fn sums() -> Grammar {
  notation.read(`sum -> sum "+" sum | sign "n"  sign -> %empty | "-"`)
}

fn accepts(name: Size, tree: Tree, input: Str) -> Bool {
  is_valid(sums(), name, tree, input.words().list())
}

test "a valid tree is accepted" {
  expect accepts(0, [0, 1, 2, 1, 3], "n + - n")
  expect accepts(1, [2], "")
}

test "a tree with the wrong rules or the wrong tokens is rejected" {
  expect not accepts(0, [0, 1, 2, 1, 3], each("- n + n", "n + -", "n + - n n", ""))
  wrong: List<Tree> = [[], [1], [1, 2, 2], [1, 1], [1, 4], [2], [1, 3]]
  for tree in wrong { expect not accepts(0, tree, "n") }
  expect not accepts(1, [1, 2], "n")
}

test "a tree is shown whole, and by how its top rule groups the tokens" {
  expect text(sums(), [0, 1, 2, 1, 3])
    == `(sum#1 (sum#2 (sign#1) "n") "+" (sum#2 (sign#2 "-") "n"))`
  expect grouping(sums(), [0, 0, 1, 2, 1, 2, 1, 3]) == "‹n + n› + ‹- n›"
  expect grouping(sums(), [1, 2]) == "‹› n"
  expect grouping(sums(), [2]) == ""
}
