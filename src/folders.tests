test "a folder is at or below itself, and isn't below itself" {
  expect is_at_or_below("a/b", "a/b") and not is_below("a/b", "a/b")
}

test "a name is below each folder on its way, and not one that only starts the same" {
  above = each("", "a", "a/bc")
  expect is_below("a/bc/d", above) and is_at_or_below("a/bc/d", above)

  other = each("a/b", "bc", "a/bc/d/e")
  expect not is_below("a/bc/d", other) and not is_at_or_below("a/bc/d", other)
}
