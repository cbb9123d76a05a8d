// Runs the real main on a simulated machine. The files main_*.tests share these helpers.
import server/scenarios { CommandResult, read_file, run_command }
import ./samples { short_skos }

// Returns a vocabulary without faults, and any more terms, in the short form of `short_skos`.
// Schaal was split, balans and schaaltje were replaced, and unster was dropped.
pub fn thesaurus(more_terms: Str = "") -> Text {
  short_skos("""
    t:1 nl=voorwerp en=object;
    t:2 nl=meetinstrument en=measuring_instrument ^t:1;
    t:3 nl=schaaltje >t:4;
    t:4 nl=schaal >t:5 >t:6;
    t:5 nl=weegschaal en=scales ^t:2;
    t:6 nl=dienschaal en=serving_dish ^t:1;
    t:7 nl=balans >t:5;
    t:8 nl=unster retired ^t:5;
    {more_terms}
    """)
}

// Returns a tag for each of the URIs, which have spaces between them.
pub fn refs(uris: Str) -> Text {
  uris.words().map(uri => "<subject ref=\"{uri}\" />").join("")
}

// Returns a record for each run of tags, with the ids A-1, A-2 and so on.
pub fn numbered(objects: [Str]) -> Text {
  List.filled_by(objects.size, at => "<record id=\"A-{at + 1}\">{objects[at]}</record>").join("")
}

pub const needed_columns = "object,ref,label,language,decision"

// Returns a CSV file in the form that both the program and Excel write.
fn csv_file(rows: [Str]) -> Text { "\u{feff}{rows.join("\r\n")}\r\n" }

// Runs a scene with the files "terms", "records" and "filled". `objects` is what stands inside
// <records>, and `filled` has the lines of the curator's sheet.
pub fn with_files(terms: Str, objects: Str = "", filled: [Str] = [], scene: fn()) {
  xml = "<records>{objects}</records>"
  lines = csv_file(filled)
  scenarios.run(
    main,
    autostart: false,
    files: [("terms", terms), ("records", xml), ("filled", lines)],
    scene,
  )
}

pub const update_command = "update terms records --out new"
pub const settle_command = "update terms records --out new --decisions filled"
const output_names: List<Text> = ["records.xml", "queue.csv", "changes.csv", "decisions.csv"]

pub fn expect_printed(command: Str, lines: [Str], exit_code: u8 = 0) {
  expect run_command(command) == CommandResult { exit_code, stdout: "{lines.join("\n")}\n" }
}

// Expects this error and its details, and that nothing was written.
pub fn expect_refused(command: Str, lines: [Str]) {
  expect run_command(command)
    == CommandResult { exit_code: 2, stderr: "thesaurus: {lines.join("\n  ")}\n" }
  for name in output_names { expect read_file("new/{name}") is none }
}

pub fn expect_revised(objects: Str) {
  declaration = `<?xml version="1.0" encoding="UTF-8"?>`
  expect read_file("new/records.xml") == "{declaration}\n<records>{objects}</records>\n"
}

// The writer quotes a whole row if a spreadsheet could misread one of its cells.
pub fn expect_report(name: Str, rows: [Str]) { expect read_file("new/{name}") == csv_file(rows) }

pub fn expect_same_files(folder: Str, other: Str) {
  for name in output_names {
    expect read_file("{folder}/{name}") is some(text) and read_file("{other}/{name}") == text
  }
}
