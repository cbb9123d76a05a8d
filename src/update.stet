// What an update does to a whole collection, and the reports that tell the curator about it.
import csv
import ./audit
import ./meaning { candidates, resolve, uri_of }
import ./problems { Problem }
import ./records { Edit, Record, Tag, object_name }
import ./revision { Fate, Revision, decide, revised_tag }
import ./rising { add_position }
import ./rulings { Rulings }
import ./sheet { AlikeTags, Likeness, likeness }
import ./terms { tidy }
import ./vocabulary { Vocabulary }
import ./worklist { Item }

// Each record has a revision for each of its tags.
pub type Update {
  records: List<Record>,
  rulings: Rulings,
  may_broaden: Bool,
  revisions_by_object: List<List<Revision>>,
  queue: List<Item>,
}

pub fn Update.new(
  vocabulary: Vocabulary,
  take records: List<Record>,
  take rulings: Rulings,
  may_broaden: Bool = false,
) -> Update {
  claim result.records == old records and identical(result.rulings, old rulings)
  claim result.may_broaden == may_broaden
  claim every object, record in result.records {
    result.revisions_by_object[object] == decide(
      vocabulary,
      result.rulings,
      object_name(result.records, object),
      record.tags,
      may_broaden,
    )
  }

  claim result.queue
    == worklist.queue_of(vocabulary, audit.find_problems(vocabulary), result.revisions_by_object)

  revisions_by_object = List.filled_by(records.size, object => {
    name = object_name(records, object)
    decide(vocabulary, rulings, name, records[object].tags, may_broaden)
  })

  queue = worklist.queue_of(vocabulary, audit.find_problems(vocabulary), revisions_by_object)
  Update { records, rulings, may_broaden, revisions_by_object, queue }
}

// Returns an edit for each tag that its fate changes.
fn Update.edits(self, vocabulary: Vocabulary) -> List<Edit> {
  claim every change in result { @is_decided(vocabulary, change) }
  claim every record, revisions in @revisions_by_object {
    @has_edits(vocabulary, result, record, revisions.size)
  }

  var edits = List<Edit>()
  for record, revisions in @revisions_by_object {
    for position, revision in revisions {
      invariant every done in 0..record {
        @has_edits(vocabulary, edits, done, @revisions_by_object[done].size)
      }

      before = @records[record].tags[position]
      tag = revised_tag(vocabulary, before, revision.fate)
      if tag != before { edits.push(Edit { record, position, tag }) }
    }
  }

  edits
}

spec fn Update.tag_at(self, record: Size, position: Size) -> (Tag, Fate)? {
  (
    try @records.get(record)?.tags.get(position),
    try @revisions_by_object.get(record)?.get(position)?.fate,
  )
}

spec fn Update.is_decided(self, vocabulary: Vocabulary, change: Edit) -> Bool {
  (before, fate) = @tag_at(change.record, change.position) else return false
  if revised_tag(vocabulary, before, fate) returns after { change.tag == after }
}

// Whether the list has all that the first `count` tags of a record need.
spec fn Update.has_edits(
  self,
  vocabulary: Vocabulary,
  edits: [Edit],
  record: Size,
  count: Size,
) -> Bool {
  every position in 0..count {
    if @tag_at(record, position) is some((before, fate))
        and revised_tag(vocabulary, before, fate) returns tag {
      tag == before or edits.has(Edit { record, position, tag })
    }
  }
}

// Returns the file that the records were read from, with their tags revised.
pub fn Update.revised_xml(self, vocabulary: Vocabulary, xml: [u8]) -> List<u8> {
  claim if succeeds {
    records.rewrite(xml, @records, @edits(vocabulary)) returned result
  }

  records.rewrite(xml, @records, @edits(vocabulary))
}

// Excel needs this mark to read a file as UTF-8.
const byte_order_mark = "\u{feff}"

pub fn Update.queue_csv(self, vocabulary: Vocabulary) -> Text {
  var out = csv.Writer.for_people(',', [:general, :general, :general, :general, :words])
  out.write_row(["item", "objects", "problem", "description", "first objects"])
  for at, item in @queue {
    examples = item.tally.first.map(object => object_name(@records, object))
    out.write_row([
      "{at + 1}",
      "{item.tally.count}",
      item.problem.heading(),
      item.problem.description(vocabulary),
      examples.join("; "),
    ])
  }

  byte_order_mark + out.take_text()
}

// A tag is linked if it only gains the URI of a term that its label already named, and the curator
// didn't have to choose that term.
type Action = unchanged | linked | replaced | removed | queued

fn action_of(vocabulary: Vocabulary, tag: Tag, revision: Revision) -> Action {
  match revision.fate {
    :keep(term) if uri_of(tag) == vocabulary.terms[term].uri => :unchanged
    :keep(term) if revision.basis == :vocabulary and candidates(vocabulary, tag).has(term) =>
      :linked
    :keep(_) => :replaced
    :remove(_, _) | :discard => :removed
    :queue(_) => :queued
  }
}

fn tag_text(tag: Tag) -> Text {
  label = tidy(tag.label)
  uri = uri_of(tag) else return label
  if label.is_empty() { "<{uri}>" } else { "{label} <{uri}>" }
}

fn Update.item_numbers(self) -> Map<Problem, Int> {
  var numbers = Map<Problem, Int>()
  for at, item in @queue { numbers[item.problem] = at + 1 }
  numbers
}

fn detail_of(vocabulary: Vocabulary, item_numbers: Map<Problem, Int>, revision: Revision) -> Text {
  claim if revision.basis is :settled(row) { result.ends_with(" (row {row})") }
  claim if revision.basis == :moved_up { result.ends_with(" (moved up)") }

  var detail = match revision.fate {
    :keep(term) => vocabulary.title(term)
    :remove(term, cover) if term == cover => "another tag has {vocabulary.title(term)}"
    :remove(term, cover) => "{vocabulary.title(term)} is implied by {vocabulary.title(cover)}"
    :queue(problem) => "item {item_numbers[problem]}: {problem.heading()}"
    :discard => "by the curator"
  }

  if revision.basis is :settled(row) { detail.add(" (row {row})") }
  if revision.basis == :moved_up { detail.add(" (moved up)") }
  detail
}

// Lists every tag that was changed, removed or queued.
pub fn Update.changes_csv(self, vocabulary: Vocabulary) -> Text {
  item_numbers = @item_numbers()
  var out = csv.Writer.for_people(',', [:words, :words])
  out.write_row(["object", "tag", "action", "detail"])
  for object, record in @records {
    name = object_name(@records, object)
    for position, tag in record.tags {
      revision = @revisions_by_object[object][position]
      action = action_of(vocabulary, tag, revision)
      if action == :unchanged { continue }
      detail = detail_of(vocabulary, item_numbers, revision)
      out.write_row([name, tag_text(tag), action.name, detail])
    }
  }

  byte_order_mark + out.take_text()
}

// Lists the tags that are still queued, except foreign ones, for the curator to settle.
pub fn Update.decisions_csv(self) -> Text {
  item_numbers = @item_numbers()
  var sets = Map<Likeness, AlikeTags>()
  for object, record in @records {
    for position, tag in record.tags {
      if @revisions_by_object[object][position].fate is :queue(problem)
          and problem is not :other_scheme(_) {
        item = item_numbers[problem]
        edit set = sets.get_or_insert_by(likeness(tag), () => AlikeTags { item, first: tag })
        add_position(edit set.objects, object)
      }
    }
  }

  byte_order_mark + sheet.write(sets.values().sorted_by(set => set.item), @records)
}

pub fn Update.summary(self, vocabulary: Vocabulary) -> Text {
  var actions = List<Action>(), moved = 0
  for object, record in @records {
    for position, tag in record.tags {
      revision = @revisions_by_object[object][position]
      actions.push(action_of(vocabulary, tag, revision))
      if revision.basis == :moved_up { moved += 1 }
    }
  }

  counts =
    Action.all.map(action => "{actions.count(it => it == action).with_commas()} {action.name}")
  totals = """
    {@records.size.with_noun("object", "objects")}, {actions.size.with_noun("tag", "tags")}: {counts.join(", ")}
    {@queue.size.with_noun("item", "items")} for the curator

    """
  if @may_broaden { "{totals}{moved.with_noun("tag", "tags")} moved up\n" } else { totals }
}

// Says how many tags the curator settled, and which rows governed none.
pub fn Update.sheet_summary(self) -> Text {
  var settled = 0, used_rows = Set<Size>()
  for revisions in @revisions_by_object {
    for revision in revisions {
      if revision.basis is :settled(row) | :deferred(row) { used_rows.add(row) }
      if revision.basis is :settled(_) { settled += 1 }
    }
  }

  var text = "{settled.with_noun("tag", "tags")} settled by the curator\n"
  for _, ruling in @rulings.by_scope {
    if not used_rows.has(ruling.row) { text.add("row {ruling.row} wasn't used\n") }
  }

  text
}
