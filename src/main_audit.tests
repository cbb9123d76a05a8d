// The command `audit`.
import server/scenarios
import ./main { expect_printed, with_files }
import ./samples { concept, labels, listed, short_skos, skos_file, untyped }

fn replaces(uri: Str) -> Text { "<dct:replaces rdf:resource='{uri}'/>" }

fn expect_audit(terms: Str, exit_code: u8, lines: [Str]) {
  with_files(terms, () => expect_printed("audit terms", lines, exit_code))
}

test "an audit with only notes exits with 0" with scenarios {
  expect_audit(short_skos("a nl=molen en=mill; b retired"), 0, [
    "note: no successor: <b> is retired, and nothing replaces it",
    "1 current term, 1 retired, 0 faults",
  ])
}

test "an audit with a fault exits with 1, and prints no control characters" with scenarios {
  expect_audit(short_skos("a nl=molen en=mill ^x\u{9b}y"), 1, [
    "fault: missing broader term: molen <a> is under <x\u{fffd}y>, which isn't in the vocabulary",
    "1 current term, 0 retired, 1 fault",
  ])
}

test "the audit shows each loop with all of its links" with scenarios {
  terms = short_skos("""
    t:1 nl=aardewerk en=earthenware ^t:2; t:2 nl=keramiek en=ceramics ^t:1 ^t:3;
    t:3 nl=steengoed en=stoneware ^t:2; t:4 nl=molen en=mill ^t:4; t:5 nl=kom >t:6; t:6 nl=nap >t:5
    """)
  expect_audit(terms, 1, [
    "fault: broader loop: aardewerk <t:1> -> keramiek <t:2> -> aardewerk <t:1>;"
      + " keramiek <t:2> -> steengoed <t:3> -> keramiek <t:2>",
    "fault: broader loop: molen <t:4> -> molen <t:4>",
    "fault: replacement loop: kom <t:5> -> nap <t:6> -> kom <t:5>",
    "4 current terms, 2 retired, 3 faults",
  ])
}

test "the audit lists bad links and labels term by term, and shared labels last" with scenarios {
  terms =
    short_skos("t:1 nl=molen en=mill ^t:9 ^t:2 _t:8; t:2 nl=bouwwerk retired; t:3 nl=Molen ~mola")
  expect_audit(terms, 1, [
    "fault: missing broader term: molen <t:1> is under <t:9>, which isn't in the vocabulary",
    "fault: retired broader term: molen <t:1> is under bouwwerk <t:2>, which is retired",
    "note: no successor: bouwwerk <t:2> is retired, and nothing replaces it",
    "fault: missing label: Molen <t:3> has no preferred label in English",
    `fault: label without a language: Molen <t:3> has "mola"`,
    "fault: missing narrower term: molen <t:1> is over <t:8>, which isn't in the vocabulary",
    `fault: shared label: "molen" (nl) is the preferred label of molen <t:1>; Molen <t:3>`,
    "2 current terms, 1 retired, 6 faults",
  ])
}

test "the audit notes a replaces that may be mistyped" with scenarios {
  body = concept("t:4", "schaal", "dish", "<owl:deprecated>true</owl:deprecated>")
    + concept("t:5", "weegschaal", "scales", replaces("t:4"))
    + concept("t:6", "dienschaal", "platter", replaces("t:44"))
  expect_audit(skos_file(body), 0, [
    "note: deleted term: <t:44> isn't described, but is replaced by dienschaal <t:6>",
    "2 current terms, 2 retired, 0 faults",
  ])
}

test "a deleted term is noted just before its split, unless it has a label" with scenarios {
  body = untyped("t:1", "balans", "balance")
    + concept("t:5", "weegschaal", "scales", replaces("t:1") + replaces("t:4"))
    + concept("t:6", "dienschaal", "platter", replaces("t:4"))
  expect_audit(skos_file(body), 0, [
    "note: deleted term: <t:4> isn't described, but is replaced by weegschaal <t:5>; dienschaal <t:6>",
    "note: split term: <t:4> was split into weegschaal <t:5>; dienschaal <t:6>",
    "2 current terms, 2 retired, 0 faults",
  ])
}

test "successors in a bag are a split" with scenarios {
  body = concept("t:4", "schaal", "dish", listed("dct:isReplacedBy", "rdf:Bag", ["t:5", "t:6"]))
    + concept("t:5", "weegschaal", "scales")
    + concept("t:6", "dienschaal", "serving dish")
  expect_audit(skos_file(body), 0, [
    "note: split term: schaal <t:4> was split into weegschaal <t:5>; dienschaal <t:6>",
    "2 current terms, 1 retired, 0 faults",
  ])
}

test "a top concept is a term if it has a label, unless it's a collection" with scenarios {
  tops = ["t:2", "t:3", "t:9"].map(uri => "<hasTopConcept rdf:resource='{uri}'/>").join("")
  body = """
    <ConceptScheme rdf:about='s:1'>{tops}</ConceptScheme>
    {concept("t:1", "molen", "mill", "<broader rdf:resource='t:2'/>")}
    {untyped("t:2", "gebouw", "building")}
    <Collection rdf:about='t:3'>{labels("gebouwen naar functie", "buildings by function")}
      <topConceptOf rdf:resource='s:1'/></Collection>
    """
  expect_audit(skos_file(body), 0, ["2 current terms, 0 retired, 0 faults"])
}

test "the audit goes as if each language had its usual code" with scenarios {
  body = """
    <Concept rdf:about="t:1">
      <prefLabel xml:lang="nl_NL">molen</prefLabel><prefLabel xml:lang="eng">mill</prefLabel>
    </Concept>
    <Concept rdf:about="t:2">
      <prefLabel xml:lang="NLD">toren</prefLabel><prefLabel xml:lang="en_GB">tower</prefLabel>
      <prefLabel xml:lang="dut">torentje</prefLabel>
    </Concept>
    """
  expect_audit(skos_file(body), 1, [
    `fault: several preferred labels: toren <t:2> has "toren", "torentje" (nl)`,
    "2 current terms, 0 retired, 1 fault",
  ])
}
