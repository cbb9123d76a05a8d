const needed = "object,ref,label,language,decision"

test "columns are found by heading, with either separator, and cells are trimmed" {
  mark = each("", "\u{feff}")
  text = """
    "decision",note, label ,language,,,ref,object
    \u{a0}Later ,"a; b; c; d; e; f; g; h; i", Oude  KAST,dut_BE,,,, A 1,beyond
    """
  expect parse(mark + text.replace(",", each(",", ";"))) == Sheet {
    rows: [Row { number: 2, object: "A 1", tag: :wording("oude kast", "nl"), decision: "Later" }],
    stray_cells: [StrayCell { row: 2, text: "beyond" }],
  }
}

test "rows are numbered as in a spreadsheet, and those without a decision are left out" {
  text = "{needed}\r\nA,a,\"two\nlines\",, \r\n\r\n,,,,\r\nB,a\r\n, a ,x,nl,remove"
  expect parse(text)
    == Sheet { rows: [Row { number: 6, object: "", tag: :ref("a"), decision: "remove" }] }
}

test "a guard comes off every cell but the decision" {
  expect parse("{needed}\n{each("007", " '007")},,'=1+1,,'40-'45") == Sheet {
    rows: [Row { number: 2, object: "007", tag: :wording("=1+1", ""), decision: "'40-'45" }],
  }
}

test "a sheet is refused unless it has each needed heading once, and is valid CSV" {
  expect parse("item;object;label;decision") fails BadHeadings.missing([:ref, :language])
  expect parse("") fails BadHeadings.missing(_)
  expect parse("{needed},decision") fails BadHeadings.doubled(:decision)
  expect parse("{needed}\n,,\"kast,,remove") fails csv.ParseError { kind: :unclosed_quote, .. }
}

// Whatever a spreadsheet, the guards against one or the trimming might trip over.
const pieces: List<Text> = [
  "007",
  "'",
  "s-Hertogenbosch",
  "=",
  "+",
  "-",
  "@",
  ",",
  ";",
  "\"",
  " ",
  "\u{a0}",
  "\t",
  "\n",
  "\r",
  "1E5",
  "true",
  "dut",
  "_",
  "É",
  "\u{feff}",
]

type Awkward = List<u8> where it.size <= 4

fn text_of(drawn: Awkward) -> Text { drawn.map(at => pieces[at % pieces.size]).join("") }

fn check_round_trip(id: Str, tag: Tag) {
  records = [Record { id, tags: [tag], title: id }]
  var filled = csv.Writer.for_programs(';')
  for at, cells in csv.rows(
    write([AlikeTags { item: 1, first: tag, objects: [0] }], records),
    ',',
  ) {
    filled.write_row(if at == 0 { cells } else { cells[..6] + ["later"] })
  }

  found = parse(filled.take_text())
  expect found.stray_cells.is_empty()
  expect found.rows.map(row => (row.object, row.tag))
    == [("", likeness(tag)), (object_name(records, 0), likeness(tag))]
}

test "whatever was written reads back as it was meant" (
  id: Awkward,
  ref: Awkward?,
  label: Awkward,
  language: Awkward,
) {
  uri = ref.map(drawn => text_of(drawn))
  check_round_trip(text_of(id), Tag { uri, label: text_of(label), language: text_of(language) })
}

test "every pair of awkward pieces reads back, in every column" {
  for first in pieces {
    for second in pieces {
      text = first + second
      check_round_trip(text, Tag { uri: text })
      check_round_trip(text, Tag { label: text, language: text })
    }
  }
}
