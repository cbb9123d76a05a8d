import ./samples { vocabulary_of }

fn follow_first(short_form: Str) -> Outcome { follow(vocabulary_of(short_form), 0) }

test "a chain of single successors is followed to its end" {
  expect follow_first("a") == :current(0)
  expect follow_first("a >b; b retired >c; c") == :current(2)
}

test "a successor that's stated twice isn't a split" {
  expect follow_first("a >b >b; b") == :current(1)
}

test "a split anywhere on the way blocks it" {
  expect follow_first("a >b; b >c >d; c; d") == :blocked(:split(1))
  expect follow_first(
    each("a >b >c; b >c; c", "a >b >gone; b", "a >b >c; b; c retired", "a >a >b; b")
  ) == :blocked(:split(0))
}

test "a chain may end nowhere" {
  expect follow_first("a >b; b retired") == :blocked(:no_successor(1))
  expect follow_first("a >b; b >gone") == :blocked(:missing_successor(1, 2))
}

test "a loop is the same problem wherever it's entered" {
  expect follow_first(each("a >b; b >c; c >b", "a >c; b >c; c >b")) == :blocked(:successor_loop(1))
}
