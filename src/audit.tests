import ./samples { vocabulary_of }

fn link_findings(short_form: Str) -> List<Text> {
  vocabulary = vocabulary_of(short_form)
  find_problems(vocabulary).map(it => "{it.heading()}: {it.description(vocabulary)}")
}

test "a sound hierarchy may have several parents and a chain of replacements" {
  expect link_findings("a; b ^a; c ^a; d ^b ^c; e >f ^gone; f >d ^e").is_empty()
}

test "a loop is shown in full, whichever way its links are stated" {
  expect link_findings("in ^a; a nl=molen ^b _c; b ^c; c ^top; top")
    == ["broader loop: molen <a> -> <b> -> <c> -> molen <a>"]
  expect link_findings("a ^a") == ["broader loop: <a> -> <a>"]
  expect link_findings("a >b; b >a") == ["replacement loop: <a> -> <b> -> <a>"]
}

test "loops that share a term are shown together, with every link" {
  expect link_findings("a ^b; b ^a ^c; c ^b")
    == ["broader loop: <a> -> <b> -> <a>; <b> -> <c> -> <b>"]
}

test "a current term's links have to lead to current terms" {
  expect link_findings("a ^gone ^old _lost; old >a") == [
    "missing broader term: <a> is under <gone>, which isn't in the vocabulary",
    "retired broader term: <a> is under <old>, which is retired",
    "missing narrower term: <a> is over <lost>, which isn't in the vocabulary",
  ]
}

test "a retired term without exactly one successor is listed" {
  expect link_findings("a retired; b >c >gone; c") == [
    "no successor: <a> is retired, and nothing replaces it",
    "split term: <b> was split into <c>; <gone>",
    "missing successor: <b> is replaced by <gone>, which isn't in the vocabulary",
  ]
}
