import ./samples { vocabulary_of }

// Returns those of the terms that have to stay.
fn staying(short_form: Str, ids: [TermId]) -> List<TermId> {
  covers = most_specific(vocabulary_of(short_form).sound_broader, ids)
  ids.filter(id => covers[id] == id)
}

test "only the most specific terms stay, in whatever order they come" {
  expect staying("a; b ^a; c ^b", each([0, 1, 2], [2, 1, 0], [1, 2, 0])) == [2]
  expect staying("a; b ^a; c ^b", [0, 2]) == [2]
  expect staying("a; b ^a; c ^a", [0, 1, 2]) == [1, 2]
  expect staying("a", []).is_empty()
}

test "terms on a loop don't remove each other" { expect staying("a ^b; b ^a", [0, 1]) == [0, 1] }

test "nothing is implied into, out of or through a loop" {
  expect staying("low ^a; a ^b; b ^a ^top; top", [0, 1, 2, 3]) == [0, 1, 2, 3]
  expect staying("low ^a; a ^a ^top; top", [0, 2]) == [0, 2]
}

test "a way around the loop still counts" {
  expect staying("low ^a ^top; a ^b; b ^a ^top; top", [0, 3]) == [0]
}

test "nothing is implied through a retired or missing term" {
  expect staying(each("low ^old; top; old ^top >top", "low ^gone; top _gone"), [0, 1]) == [0, 1]
}
