import ./samples { vocabulary_of }

// Returns the URI that the first term moves up to, and whether it uses a loop.
fn move_first(short_form: Str) -> (Text, Bool)? {
  vocabulary = vocabulary_of(short_form)
  found = try move_up(vocabulary, 0)
  (vocabulary.terms[found.term].uri, found.uses_loop)
}

test "a move ends at the first current term, whichever end states the link" {
  short_form = each(
    "a retired ^end; end ^top; top",
    "a retired; end _a",
    "a retired ^end; end _a",
    "a retired ^b; b retired ^end; end",
  )
  expect move_first(short_form) == ("end", false)
}

test "a retired broader term's replacement comes before its own broader term" {
  expect move_first("a retired ^b; b ^top >end; end; top") == ("end", false)
  expect move_first("a retired ^b; b ^top >c; c retired ^end; end; top") == ("end", false)
}

test "there's no way up from a term with no broader term, several or a missing one" {
  links = each("", "^top ^other", "^top ^gone", "^top ^b", "^gone")
  expect move_first("{each("", "a retired ^b;")} b retired {links}; top _gone; other") is none
}

test "a split, a missing successor or a replacement loop ends the way" {
  links = each(">x >y", ">x >gone", ">gone", ">b", ">back")
  expect move_first("a retired ^b; b ^top {links}; back ^top >b; x ^top; y ^top; top _gone") is none
}

test "a way that comes back on itself leads nowhere" {
  expect move_first(each("a retired ^a", "a retired ^b; b retired ^a")) is none
  expect move_first("a retired ^b; b retired ^c; c ^top >b; top") is none
}

test "a move uses a loop if one of its broader links is inside one" {
  expect move_first("a retired ^end; end ^a") == ("end", true)
  expect move_first("a retired ^b; b ^a >c; c retired ^end; end") == ("end", true)
  expect move_first("a retired ^end; end ^b; b ^end") == ("end", false)
  expect move_first("a retired ^b; b ^b >end; end") == ("end", false)
}
