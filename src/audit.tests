import ./samples { vocabulary_of }

fn findings(short_form: Str) -> List<Text> {
  vocabulary = vocabulary_of(short_form)
  find_problems(vocabulary).map(it => "{it.heading()}: {it.description(vocabulary)}")
}

// These leave out missing labels, so that a test's terms needn't have any.
fn link_findings(short_form: Str) -> List<Text> {
  findings(short_form).filter(line => not line.starts_with("missing label"))
}

test "a sound hierarchy may have several parents and a chain of replacements" {
  expect link_findings("a; b ^a; c ^a; d ^b ^c; e >f ^gone; f >d ^e").is_empty()
}

test "a loop is shown in full, whichever way its links are stated" {
  expect link_findings("in ^a; a nl=molen ^b _c; b ^c; c ^top; top")
    == ["broader loop: molen <a> -> <b> -> <c> -> molen <a>"]
  expect link_findings("a ^a") == ["broader loop: <a> -> <a>"]
  expect link_findings("a >b; b >a") == ["replacement loop: <a> -> <b> -> <a>"]
}

test "loops that share a term are shown together, with every link" {
  expect link_findings("a ^b; b ^a ^c; c ^b")
    == ["broader loop: <a> -> <b> -> <a>; <b> -> <c> -> <b>"]
}

test "a current term's links have to lead to current terms" {
  expect link_findings("a ^gone ^old _lost; old >a") == [
    "missing broader term: <a> is under <gone>, which isn't in the vocabulary",
    "retired broader term: <a> is under <old>, which is retired",
    "missing narrower term: <a> is over <lost>, which isn't in the vocabulary",
  ]
}

test "a retired term without exactly one successor is listed" {
  expect link_findings("a retired; b >c >gone; c") == [
    "no successor: <a> is retired, and nothing replaces it",
    "split term: <b> was split into <c>; <gone>",
    "missing successor: <b> is replaced by <gone>, which isn't in the vocabulary",
  ]
}

test "a current term needs a preferred label in Dutch and in English, from any region" {
  expect findings("a nl-BE=molen en-GB=mill; old >a").is_empty()
  expect findings("a nl=molen en~mill; b de=Mühle") == [
    "missing label: molen <a> has no preferred label in English",
    "missing label: Mühle <b> has no preferred label in Dutch",
    "missing label: Mühle <b> has no preferred label in English",
  ]
}

test "each language tag has one preferred label, and each label has a language" {
  expect findings("a nl=kleur en-GB=colour en-US=color").is_empty()
  expect findings("a nl=molen nl=meulen en=mill ~mola") == [
    `several preferred labels: molen <a> has "molen", "meulen" (nl)`,
    `label without a language: molen <a> has "mola"`,
  ]
}

test "two current terms can't share a preferred label in one language" {
  expect findings("a nl=room en=cream; b nl=kamer en=room nl~room; old nl=room >a").is_empty()
  expect findings("a nl=café en=pub; b nl-BE=Cafe\u{301} en=bar")
    == ["shared label: \"café\" (nl) is the preferred label of café <a>; Cafe\u{301} <b>"]
}

test "empty links at the top and the bottom of a hierarchy don't make a loop" {
  expect link_findings("top ^; leaf ^top _").is_empty()
}
