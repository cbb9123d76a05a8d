// The form of decisions.csv, in which the curator settles queued tags.
import csv
import unicode
import ./meaning { uri_of }
import ./records { Record, Tag, object_name }
import ./terms { label_key, main_language, tidy, usual_language }

// Tags are alike if they have the same one of these.
pub type Likeness = ref(Text) | wording(label: Text, language: Text)

// The language is trimmed because its cell will be, and a row has to be alike to its own tags.
pub fn likeness(tag: Tag) -> Likeness {
  if uri_of(tag) is some(uri) { return :ref(uri) }
  :wording(label_key(tag.label), main_language(unicode.trim(tag.language)))
}

// `item` is the number of their item in the queue.
pub data AlikeTags { item: Int, first: Tag, objects: List<Size> = [] }

pub fn write(sets: [AlikeTags], records: [Record]) -> Text {
  var out = csv.Writer.for_people(',', [:general, :words, :words, :words, :words, :words])
  out.write_row(["item", "object", "title", "ref", "label", "language", "decision"])
  for set in sets {
    ref = uri_of(set.first) else ""
    label = tidy(set.first.label)
    language = usual_language(unicode.trim(set.first.language))
    out.write_row(["{set.item}", "", "", ref, label, language, ""])
    for object in set.objects {
      title = tidy(records[object].title)
      out.write_row(["{set.item}", object_name(records, object), title, ref, label, language, ""])
    }
  }

  out.take_text()
}
