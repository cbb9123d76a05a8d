// Runs the real main on a simulated machine. The files main_*.tests share these helpers.
import server/scenarios {
  CommandResult, check_all_or_nothing, read_file, run_command, start_command, write_file,
}
import ./samples { concept, labels, listed, short_skos, skos_file, untyped }

// Returns a vocabulary without faults, and any more terms, in the short form of `short_skos`.
// Schaal was split, balans and schaaltje were replaced, and unster was dropped.
pub fn thesaurus(more_terms: Str = "") -> Text {
  short_skos("""
    t:1 nl=voorwerp en=object;
    t:2 nl=meetinstrument en=measuring_instrument ^t:1;
    t:3 nl=schaaltje >t:4;
    t:4 nl=schaal >t:5 >t:6;
    t:5 nl=weegschaal en=scales ^t:2;
    t:6 nl=dienschaal en=serving_dish ^t:1;
    t:7 nl=balans >t:5;
    t:8 nl=unster retired ^t:5;
    {more_terms}
    """)
}

// Returns a tag for each of the URIs, which have spaces between them.
pub fn refs(uris: Str) -> Text {
  uris.words().map(uri => "<subject ref=\"{uri}\" />").join("")
}

// Returns a record for each run of tags, with the ids A-1, A-2 and so on.
pub fn numbered(objects: [Str]) -> Text {
  List.filled_by(objects.size, at => "<record id=\"A-{at + 1}\">{objects[at]}</record>").join("")
}

pub const needed_columns = "object,ref,label,language,decision"

// Returns a CSV file in the form that both the program and Excel write.
fn csv_file(rows: [Str]) -> Text { "\u{feff}{rows.join("\r\n")}\r\n" }

// Runs a scene with the files "terms", "records" and "filled". `objects` is what stands inside
// <records>, and `filled` has the lines of the curator's sheet.
pub fn with_files(terms: Str, objects: Str = "", filled: [Str] = [], scene: fn()) {
  xml = "<records>{objects}</records>"
  lines = csv_file(filled)
  scenarios.run(
    main,
    autostart: false,
    files: [("terms", terms), ("records", xml), ("filled", lines)],
    scene,
  )
}

pub const update_command = "update terms records --out new"
pub const settle_command = "update terms records --out new --decisions filled"
const output_names: List<Text> = ["records.xml", "queue.csv", "changes.csv", "decisions.csv"]

pub fn expect_printed(command: Str, lines: [Str], exit_code: u8 = 0) {
  expect run_command(command) == CommandResult { exit_code, stdout: "{lines.join("\n")}\n" }
}

// Expects this error and its details, and that nothing was written.
pub fn expect_refused(command: Str, lines: [Str]) {
  expect run_command(command)
    == CommandResult { exit_code: 2, stderr: "thesaurus: {lines.join("\n  ")}\n" }
  for name in output_names { expect read_file("new/{name}") is none }
}

pub fn expect_revised(objects: Str) {
  declaration = `<?xml version="1.0" encoding="UTF-8"?>`
  expect read_file("new/records.xml") == "{declaration}\n<records>{objects}</records>\n"
}

// The writer quotes a whole row if a spreadsheet could misread one of its cells.
pub fn expect_report(name: Str, rows: [Str]) { expect read_file("new/{name}") == csv_file(rows) }

pub fn expect_same_files(folder: Str, other: Str) {
  for name in output_names {
    expect read_file("{folder}/{name}") is some(text) and read_file("{other}/{name}") == text
  }
}

fn with_vocabulary(short_form: Str, scene: fn()) {
  scenarios.run(main, autostart: false, files: [("terms", short_skos(short_form))], scene)
}

test "an audit with only notes exits with 0" with scenarios {
  stdout = """
    note: no successor: <b> is retired, and nothing replaces it
    1 current term, 1 retired, 0 faults

    """
  with_vocabulary("a nl=molen en=mill; b retired", () => {
    expect run_command("audit terms") == CommandResult { stdout }
  })
}

test "an audit with a fault exits with 1, and prints no control characters" with scenarios {
  stdout = """
    fault: missing broader term: molen <a> is under <x\u{fffd}y>, which isn't in the vocabulary
    1 current term, 0 retired, 1 fault

    """
  with_vocabulary("a nl=molen en=mill ^x\u{9b}y", () => {
    expect run_command("audit terms") == CommandResult { exit_code: 1, stdout }
  })
}

fn replaces(uri: Str) -> Text { "<dct:replaces rdf:resource='{uri}'/>" }

fn expect_audit(body: Str, exit_code: u8, lines: [Str]) {
  with_vocabulary("", () => {
    write_file("terms", skos_file(body))
    expect run_command("audit terms") == CommandResult { exit_code, stdout: "{lines.join("\n")}\n" }
  })
}

test "the audit notes a replaces that may be mistyped" with scenarios {
  body = concept("t:4", "schaal", "dish", "<owl:deprecated>true</owl:deprecated>")
    + concept("t:5", "weegschaal", "scales", replaces("t:4"))
    + concept("t:6", "dienschaal", "platter", replaces("t:44"))
  expect_audit(body, 0, [
    "note: deleted term: <t:44> isn't described, but is replaced by dienschaal <t:6>",
    "2 current terms, 2 retired, 0 faults",
  ])
}

test "a deleted term is noted just before its split, unless it has a label" with scenarios {
  body = untyped("t:1", "balans", "balance")
    + concept("t:5", "weegschaal", "scales", replaces("t:1") + replaces("t:4"))
    + concept("t:6", "dienschaal", "platter", replaces("t:4"))
  expect_audit(body, 0, [
    "note: deleted term: <t:4> isn't described, but is replaced by weegschaal <t:5>; dienschaal <t:6>",
    "note: split term: <t:4> was split into weegschaal <t:5>; dienschaal <t:6>",
    "2 current terms, 2 retired, 0 faults",
  ])
}

test "a top concept is a term if it has a label, unless it's a collection" with scenarios {
  tops = ["t:2", "t:3", "t:9"].map(uri => "<hasTopConcept rdf:resource='{uri}'/>").join("")
  body = """
    <ConceptScheme rdf:about='s:1'>{tops}</ConceptScheme>
    {concept("t:1", "molen", "mill", "<broader rdf:resource='t:2'/>")}
    {untyped("t:2", "gebouw", "building")}
    <Collection rdf:about='t:3'>{labels("gebouwen naar functie", "buildings by function")}
      <topConceptOf rdf:resource='s:1'/></Collection>
    """
  expect_audit(body, 0, ["2 current terms, 0 retired, 0 faults"])
}

test "the audit goes as if each language had its usual code" with scenarios {
  body = """
    <Concept rdf:about="t:1">
      <prefLabel xml:lang="nl_NL">molen</prefLabel><prefLabel xml:lang="eng">mill</prefLabel>
    </Concept>
    <Concept rdf:about="t:2">
      <prefLabel xml:lang="NLD">toren</prefLabel><prefLabel xml:lang="en_GB">tower</prefLabel>
      <prefLabel xml:lang="dut">torentje</prefLabel>
    </Concept>
    """
  expect_audit(body, 1, [
    `fault: several preferred labels: toren <t:2> has "toren", "torentje" (nl)`,
    "2 current terms, 0 retired, 1 fault",
  ])
}

test "a vocabulary that can't be used exits with 2" with scenarios {
  with_vocabulary("", () => {
    expect run_command("audit terms")
      == CommandResult { exit_code: 2, stderr: "thesaurus: terms: it has no SKOS concepts\n" }
    expect run_command("audit other")
      == CommandResult { exit_code: 2, stderr: "thesaurus: other: no such file or folder\n" }
  })
}

fn expect_refusal(body: Str, message: Str) {
  with_vocabulary("", () => {
    write_file("terms", skos_file(body))
    write_file("records", "<records/>")
    for command in ["audit terms", update_command] {
      expect run_command(command)
        == CommandResult { exit_code: 2, stderr: "thesaurus: terms: {message}\n" }
    }
  })
}

test "a concept that stands directly in another is refused" with scenarios {
  link = "<dct:replaces rdf:resource='old'/>"
  expect_refusal(
    "<Concept rdf:about='a'>{link}<Concept rdf:about='b'>{link}</Concept></Concept>",
    "<Concept> is out of place in <a>: descriptions and their properties have to alternate",
  )
}

test "a link in a wrapper is refused, with the concept that it's in" with scenarios {
  expect_refusal(
    "<Concept rdf:about='a'><links><broader rdf:resource='b'/></links></Concept>",
    "<broader> is out of place in <a>: descriptions and their properties have to alternate",
  )
}

test "a label with markup in it is refused" with scenarios {
  expect_refusal(
    "<Concept rdf:about='a'><prefLabel>CO<sub>2</sub>-meter</prefLabel></Concept>",
    "<a> has a label that isn't plain text",
  )
}

test "a deprecation that's neither true nor false is refused" with scenarios {
  expect_refusal(
    "<Concept rdf:about='a'><owl:deprecated>ja</owl:deprecated></Concept>",
    "<a> has an owl:deprecated that's neither true nor false",
  )
}

// Schaal and its two successors, with these links in schaal and in dienschaal.
fn dishes(in_schaal: Str, in_dienschaal: Str = "") -> Text {
  concept("t:4", "schaal", "dish", in_schaal)
    + concept("t:5", "weegschaal", "scales")
    + concept("t:6", "dienschaal", "serving dish", in_dienschaal)
}

const to_weegschaal = "<dct:isReplacedBy rdf:resource='t:5'/>"

test "a property in the wrong case is refused" with scenarios {
  expect_refusal(
    dishes("{to_weegschaal}<dct:isreplacedBy rdf:resource='t:6'/>"),
    "the property isreplacedBy in <http://purl.org/dc/terms/> has to be"
      + " isReplacedBy in <http://purl.org/dc/terms/>",
  )
}

test "a replaces in another namespace is refused" with scenarios {
  link = "<dc:replaces xmlns:dc='http://purl.org/dc/elements/1.1/' rdf:resource='t:4'/>"
  expect_refusal(
    dishes(to_weegschaal, link),
    "the property replaces in <http://purl.org/dc/elements/1.1/> has to be"
      + " replaces in <http://purl.org/dc/terms/>",
  )
}

test "a link with both text and an element is refused" with scenarios {
  expect_refusal(
    dishes("<dct:isReplacedBy>t:5 <rdf:Description rdf:about='t:6'/></dct:isReplacedBy>"),
    "<t:4> has both text and an element in its isReplacedBy",
  )
}

test "successors in a bag are a split" with scenarios {
  expect_audit(dishes(listed("dct:isReplacedBy", "rdf:Bag", ["t:5", "t:6"])), 0, [
    "note: split term: schaal <t:4> was split into weegschaal <t:5>; dienschaal <t:6>",
    "2 current terms, 1 retired, 0 faults",
  ])
}
