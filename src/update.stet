// What an update does to a whole collection. reports.stet tells the curator about it.
import ./audit
import ./records { Edit, Record, Tag, object_name }
import ./revision { Fate, Revision, decide, revised_tag }
import ./rulings { Rulings }
import ./vocabulary { Vocabulary }
import ./worklist { Item }

// Each record has a revision for each of its tags.
pub type Update {
  pub readonly records: List<Record>,
  pub readonly rulings: Rulings,
  pub readonly may_broaden: Bool,
  pub readonly revisions_by_object: List<List<Revision>>,
  pub readonly queue: List<Item>,
}

pub fn Update.new(
  vocabulary: Vocabulary,
  take records: List<Record>,
  take rulings: Rulings,
  may_broaden: Bool = false,
) -> Update {
  claim result.records == old records and identical(result.rulings, old rulings)
  claim result.may_broaden == may_broaden
  claim every object, record in result.records {
    result.revisions_by_object[object] == decide(
      vocabulary,
      result.rulings,
      object_name(result.records, object),
      record.tags,
      may_broaden,
    )
  }

  claim result.queue
    == worklist.queue_of(vocabulary, audit.find_problems(vocabulary), result.revisions_by_object)

  revisions_by_object = List.filled_by(records.size, object => {
    name = object_name(records, object)
    decide(vocabulary, rulings, name, records[object].tags, may_broaden)
  })

  queue = worklist.queue_of(vocabulary, audit.find_problems(vocabulary), revisions_by_object)
  Update { records, rulings, may_broaden, revisions_by_object, queue }
}

// Returns an edit for each tag that its fate changes.
fn Update.edits(self, vocabulary: Vocabulary) -> List<Edit> {
  claim every change in result { @is_decided(vocabulary, change) }
  claim every record, revisions in @revisions_by_object {
    @has_edits(vocabulary, result, record, revisions.size)
  }

  var edits = List<Edit>()
  for record, revisions in @revisions_by_object {
    for position, revision in revisions {
      invariant every done in 0..record {
        @has_edits(vocabulary, edits, done, @revisions_by_object[done].size)
      }

      before = @records[record].tags[position]
      tag = revised_tag(vocabulary, before, revision.fate)
      if tag != before { edits.push(Edit { record, position, tag }) }
    }
  }

  edits
}

spec fn Update.tag_at(self, record: Size, position: Size) -> (Tag, Fate)? {
  revision = try @revisions_by_object.get(record)?.get(position)
  (try @records.get(record)?.tags.get(position), revision.fate)
}

spec fn Update.is_decided(self, vocabulary: Vocabulary, change: Edit) -> Bool {
  (before, fate) = @tag_at(change.record, change.position) else return false
  if revised_tag(vocabulary, before, fate) returns after { change.tag == after }
}

// Whether the list has all that the first `count` tags of a record need.
spec fn Update.has_edits(
  self,
  vocabulary: Vocabulary,
  edits: [Edit],
  record: Size,
  count: Size,
) -> Bool {
  every position in 0..count {
    if @tag_at(record, position) is some((before, fate))
        and revised_tag(vocabulary, before, fate) returns tag {
      tag == before or edits.has(Edit { record, position, tag })
    }
  }
}

// Returns the file that the records were read from, with their tags revised.
pub fn Update.revised_xml(self, vocabulary: Vocabulary, xml: [u8]) -> List<u8> {
  claim if succeeds {
    records.rewrite(xml, @records, @edits(vocabulary)) returned result
  }

  records.rewrite(xml, @records, @edits(vocabulary))
}
