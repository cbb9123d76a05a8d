// Reads and rewrites the tags of object records, with Python's ElementTree. records.py answers the
// port. It decides nothing, and what it writes is read back and checked here.
import glue
import ./terms { tidy }

// A <subject> element. `uri` is its ref, and `language` its xml:lang, which may be inherited.
// A tag is qualified if it says more than its term: it has a scheme, another attribute or a
// comment, or it stands deeper than directly in its record.
pub data Tag {
  uri: Text? = none,
  label: Text = "",
  language: Text = "",
  scheme: Text = "",
  is_qualified: Bool = false,
}

// `title` is the text of its first <title>, if it has one.
pub data Record { id: Text?, tags: List<Tag>, title: Text = "" }

// How the reports and the curator's sheet name the record at this position.
pub fn object_name(records: [Record], object: Size) -> Text {
  id = tidy(records[object].id else "")
  if id.is_empty() { "record {object + 1}" } else { id }
}

// Replaces the tag at a position in a record, or removes it if `tag` is none.
pub data Edit { record: Size, position: Size, tag: Tag? }

pub port RecordXml {
  read(xml: [u8]) readonly -> List<Record> fails glue.LibraryError
  rewrite(xml: [u8], edits: [Edit]) readonly -> List<u8> fails glue.LibraryError

  // Returns a hash of everything in the file that an edit mustn't change, as if these tags were
  // already removed. Only a qualified tag has to be listed, since no other counts in the hash.
  hash_remainder(xml: [u8], removals: [Edit]) readonly -> Text fails glue.LibraryError
}

pub table WrongRewrite | message: LogLine {
  tags                 | "the new file didn't read back with the planned tags"
  remainder            | "something other than its tags would have changed"
}

pub WrongRewrite is Shown {
  fn text(self) -> LogLine { @message }
}

fn edited(records: [Record], edits: [Edit]) -> List<Record> {
  var tags = records.map(record => record.tags.map(tag => some(copy tag)))
  for change in edits { tags[change.record][change.position] = change.tag }
  List.filled_by(records.size, at => {
    Record { id: records[at].id, tags: tags[at].filter_map(tag => tag) }
  })
}

// Titles are left to the remainder's hash, since one that has a tag inside it changes with the tag.
fn have_same_tags(found: [Record], planned: [Record]) -> Bool {
  found.size == planned.size and every at, record in found {
    record.id == planned[at].id and record.tags == planned[at].tags
  }
}

// Returns the file with these edits. `records` is what was read from it.
pub fn rewrite(xml: [u8], records: [Record], edits: [Edit]) -> List<u8> {
  claim if succeeds {
    any RecordXml.read(checked) returned found {
      checked == result and have_same_tags(found, edited(records, edits))
    }
  }

  claim if succeeds {
    any RecordXml.hash_remainder(original, skipped) returned hash {
      original == xml
        and skipped.all(change => edits.has(change) and change.tag is none)
        and RecordXml.hash_remainder(result, []) returned hash
    }
  }

  revised = RecordXml.rewrite(xml, edits)
  if not have_same_tags(RecordXml.read(revised), edited(records, edits)) { fail WrongRewrite.tags }
  removals =
    edits.filter(it => it.tag is none and records[it.record].tags[it.position].is_qualified)
  if RecordXml.hash_remainder(revised, []) != RecordXml.hash_remainder(xml, removals) {
    fail WrongRewrite.remainder
  }

  revised
}
