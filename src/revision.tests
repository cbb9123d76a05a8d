import ./samples { vocabulary_of }

// Returns the fates of one record's tags, without a sheet.
pub fn fates_of(vocabulary: Vocabulary, tags: [Tag], may_broaden: Bool = false) -> List<Fate> {
  decide(vocabulary, Rulings.empty(), "A", tags, may_broaden).map(it => it.fate)
}

fn decide_uris(short_form: Str, uris: [Str]) -> List<Fate> {
  fates_of(vocabulary_of(short_form), uris.map(uri => Tag { uri }))
}

test "a tag goes if a replacement implies it" {
  expect decide_uris("top; new ^top; old >new", ["top", "old"]) == [:remove(0, 1), :keep(1)]
}

test "a tag stays if only the retired term implied it" {
  expect decide_uris("top; new; old ^top >new", ["top", "old"]) == [:keep(0), :keep(1)]
}

test "a tag stays if only a split term or its successors imply it" {
  expect decide_uris("top; a ^top; b ^top; old ^top >a >b", ["top", "old"])
    == [:keep(0), :queue(:split(3))]
}

test "of two tags that come to the same term, the first stays, even on a loop" {
  expect decide_uris(each("new; a >new", "new ^new; a >new"), ["a", "new"])
    == [:keep(0), :remove(0, 0)]
}

test "a removal is credited to a tag that stays" {
  expect decide_uris("a; b ^a; c ^b", ["a", "b", "c"]) == [:remove(0, 2), :remove(1, 2), :keep(2)]
}

test "a qualified tag is neither removed nor a reason to remove" {
  is_first = each(true, false)
  tags = [Tag { uri: "a", is_qualified: is_first }, Tag { uri: "b", is_qualified: not is_first }]
  expect fates_of(vocabulary_of(each("a; b ^a", "a; b >a")), tags).all(it => it is :keep(_))
}

fn broaden_uris(short_form: Str, uris: [Str]) -> List<Fate> {
  tags = uris.map(uri => Tag { uri })
  fates_of(vocabulary_of(short_form), tags, may_broaden: true)
}

// From `a`, the way up runs along a loop to `b`, and then out of it to `new`.
const looped = "a retired ^b; b ^a >new; new ^top; top; low ^new; other ^top"

test "a tag moves up along a loop if no removal comes of it" {
  expect broaden_uris("a retired ^b; b ^a", ["a"]) == [:keep(1)]
  expect broaden_uris(looped, ["a", "top", "other"]) == [:keep(2), :remove(3, 5), :keep(5)]
}

test "a tag stays queued if moving along a loop would remove it or another" {
  (uri, term) = each(("new", 2), ("top", 3), ("low", 4))
  expect broaden_uris(looped, ["a", uri]) == [:queue(:no_successor(0)), :keep(term)]
  expect broaden_uris(looped, ["a", "a"]) == [:keep(2), :queue(:no_successor(0))]
}

test "a qualified tag moves along a loop, and doesn't keep another from it" {
  is_first = each(true, false)
  tags = [Tag { uri: "a", is_qualified: is_first }, Tag { uri: "new", is_qualified: not is_first }]
  expect fates_of(vocabulary_of(looped), tags, may_broaden: true) == [:keep(2), :keep(2)]
}

test "a tag that moves up into a loop can be a duplicate, but implies nothing" {
  expect broaden_uris("a retired ^b; b ^c; c ^b", ["b", "a", "c"])
    == [:keep(1), :remove(1, 1), :keep(2)]
}
