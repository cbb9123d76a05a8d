import ./samples { vocabulary_of }

fn resolve_label(short_form: Str, label: Str, language: Str = "") -> Outcome {
  resolve(vocabulary_of(short_form), Tag { label, language })
}

test "a URI decides, whatever the label says" {
  vocabulary = vocabulary_of("a nl=molen ^gone; b nl=kerk; old >b")
  expect resolve(vocabulary, Tag { uri: " old ", label: "molen" }) == :current(1)
  expect resolve(vocabulary, Tag { uri: "", label: "molen" }) == :current(0)
  uri = each("gone", "other")
  expect resolve(vocabulary, Tag { uri, label: "molen" }) == :blocked(:unknown_uri(uri))
}

test "any label finds its term, whatever its case and spacing" {
  label = each("café", " CAFE\u{301}\n", "kroeg", "Pub")
  expect resolve_label("other; a nl=café nl~kroeg en=pub", label) == :current(1)
  expect resolve_label("a nl=café", "Cafe") == :blocked(:unknown_label("cafe", ""))
}

test "a no-break space doesn't make an ambiguous label seem clear" {
  label = each("oude kast", "oude\u{a0}kast", "oude \u{2009}kast")
  expect resolve_label("a nl=oude\u{a0}kast; b nl=oude\u{202f}kast", label)
    == :blocked(:ambiguous_label([0, 1], "oude kast"))
}

test "a language tells false friends apart" {
  words = "cream nl=room en=cream; chamber nl=kamer en=room"
  expect resolve_label(words, "room", "nl-NL") == :current(0)
  expect resolve_label(words, "room", "EN") == :current(1)
  expect resolve_label(words, "room") == :blocked(:ambiguous_label([0, 1], "room"))
  expect resolve_label(words, "kamer", "en") == :blocked(:unknown_label("kamer", "en"))
}

test "a preferred label doesn't win over another term's alternative one" {
  expect resolve_label("a nl=bank; b nl=sofa nl~bank", "bank")
    == :blocked(:ambiguous_label([0, 1], "bank"))
}

test "a label that a term passed on to its only successor isn't ambiguous" {
  expect resolve_label("old nl=molen >new; new nl=molen", "molen") == :current(1)
}

test "a label that a split term passed on to one successor is ambiguous" {
  expect resolve_label("a nl=kast; b; old nl=kast >a >b", "kast")
    == :blocked(:ambiguous_label([0, 2], "kast"))
}

fn retag(short_form: Str, tag: Tag) -> Tag { retagged(tag, vocabulary_of(short_form).terms[0]) }

test "a rewritten tag gets the preferred label in its own language, or else in Dutch" {
  (language, label) = each(("en-GB", "mill"), ("nl", "molen"), ("", "molen"))
  expect retag("a en=mill nl=molen", Tag { uri: "old", label: "x", language })
    == Tag { uri: "a", label, language }
  expect retag("a nl=molen", Tag { label: "x", language: "en" })
    == Tag { uri: "a", label: "molen", language: "nl" }
}

test "a language keeps its spelling, unless the new label is in another" {
  expect retag("a nl=molen nl-BE=meulen", Tag { label: "x", language: "DUT_be" })
    == Tag { uri: "a", label: "meulen", language: "DUT_be" }
  expect retag("a NLD_be=meulen", Tag { label: "x", language: "eng" })
    == Tag { uri: "a", label: "meulen", language: "nl-be" }
}

test "a tag without a language keeps a preferred label in English" {
  expect retag("a nl=molen en=mill", Tag { label: "Mill" }) == Tag { uri: "a", label: "mill" }
}

test "text is never added to a bare ref, erased, or changed beside a current ref" {
  expect retag("a nl=molen", Tag { uri: "old" }) == Tag { uri: "a" }
  expect retag("a", Tag { uri: "old", label: "x" }) == Tag { uri: "a", label: "x" }
  expect retag("a nl=molen", Tag { uri: "a", label: "x" }) == Tag { uri: "a", label: "x" }
}
