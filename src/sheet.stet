// The form of decisions.csv, in which the curator settles queued tags.
import csv
import unicode
import ./meaning { uri_of }
import ./records { Record, Tag, object_name }
import ./terms { label_key, main_language, tidy, usual_language }

// Tags are alike if they have the same one of these.
pub type Likeness = ref(Text) | wording(label: Text, language: Text)

// The language is trimmed because its cell will be, and a row has to be alike to its own tags.
pub fn likeness(tag: Tag) -> Likeness {
  if uri_of(tag) is some(uri) { return :ref(uri) }
  :wording(label_key(tag.label), main_language(unicode.trim(tag.language)))
}

// `item` is the number of their item in the queue.
pub data AlikeTags { item: Int, first: Tag, objects: List<Size> = [] }

pub fn write(sets: [AlikeTags], records: [Record]) -> Text {
  var out = csv.Writer.for_people(',', [:general, :words, :words, :words, :words, :words])
  out.write_row(["item", "object", "title", "ref", "label", "language", "decision"])
  for set in sets {
    ref = uri_of(set.first) else ""
    label = tidy(set.first.label)
    language = usual_language(unicode.trim(set.first.language))
    out.write_row(["{set.item}", "", "", ref, label, language, ""])
    for object in set.objects {
      title = tidy(records[object].title)
      out.write_row(["{set.item}", object_name(records, object), title, ref, label, language, ""])
    }
  }

  out.take_text()
}

// A row that has a decision. `number` is what a spreadsheet shows beside it, and `object` is empty
// in a general row.
pub data Row { number: Size, object: Text, tag: Likeness, decision: Text }

// A row's first filled cell that has no heading. That row needn't have a decision.
pub data StrayCell { row: Size, text: Text }

// All that the curator has filled in.
pub data Sheet { rows: List<Row> = [], stray_cells: List<StrayCell> = [] }

// The columns that a sheet needs.
pub type Column = object | ref | label | language | decision

pub type BadHeadings = missing(List<Column>) | doubled(Column)

pub fn BadHeadings.message(self) -> Text {
  match self {
    :missing(columns) => "it has no column for {columns.map(it => "\"{it.name}\"").join(" or ")}"
    :doubled(column) => "it has several columns for \"{column.name}\""
  }
}

pub fn parse(text: Str) -> Sheet {
  // A stray cell is passed on even if its row has no decision.
  claim if succeeds and first_stray_cell returned some(_) { not result.stray_cells.is_empty() }

  separator: csv.Separator = if columns_found(text, ';') > columns_found(text, ',') {
    ';'
  } else {
    ','
  }

  var reader = csv.reader(text, separator), filled = Sheet {}
  headings = read_headings(edit reader)
  places = places_of(headings)
  while reader.next() {
    cells = places.map(at => reader.row.get(at) else "")  // A row may leave off its last cells.
    if row_of(reader.row_number, cells) is some(row) { filled.rows.push(row) }
    if first_stray_cell(headings, reader.row) is some(cell) {
      filled.stray_cells.push(StrayCell { row: reader.row_number, text: cell })
    }
  }

  filled
}

fn read_headings(edit reader: csv.Reader) -> List<Text> {
  if reader.next() { reader.row.map(cell => copy unicode.trim(cell)) } else { [] }
}

// Only the headings tell the separator, since titles and notes may be full of the other one.
fn columns_found(text: Str, separator: csv.Separator) -> Int {
  var reader = csv.reader(text, separator)
  headings = read_headings(edit reader) catch _ { return 0 }  // Quotes only fit the right one.
  Column.all.count(column => headings.has(column.name))
}

// Returns where each Column stands.
fn places_of(headings: [Text]) -> List<Size> {
  var places = List<Size>(), missing = List<Column>()
  for column in Column.all {
    if headings.count(it => it == column.name) > 1 { fail BadHeadings.doubled(column) }
    if headings.find(column.name) is some(at) { places.push(at) } else { missing.push(column) }
  }

  if not missing.is_empty() { fail BadHeadings.missing(missing) }
  places
}

fn first_stray_cell(headings: [Text], cells: [Text]) -> Text? {
  for at, cell in cells {
    has_heading = at < headings.size and not headings[at].is_empty()
    if not has_heading and not unicode.trim(cell).is_empty() { return unicode.trim(cell) }
  }

  none
}

fn row_of(number: Size, cells: [Str]) -> Row? {
  claim (result is none) == unicode.trim(cells[Int(Column.decision)]).is_empty()

  [object, ref, label, language, typed] = cells else panic("there's a cell for each Column")

  // `write` never guards a decision, so a ' in one is the curator's own.
  decision = unicode.trim(typed)
  if decision.is_empty() { return none }

  // A no-break space is part of a tag's ref, and trimming it would name another.
  uri = csv.unescape_formula(ref.trim())
  tag = Tag { uri, label: unguarded(label), language: unguarded(language) }
  Row { number, object: tidy(unguarded(object)), tag: likeness(tag), decision }
}

// Takes off the ' marks that keep a spreadsheet from running or converting a cell.
fn unguarded(cell: Str) -> Text { csv.unescape_formula(unicode.trim(cell)) }
