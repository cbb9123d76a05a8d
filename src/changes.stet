// How the reports put a tag's revision into words.
import ./meaning { candidates, uri_of }
import ./problems { Problem }
import ./records { Tag }
import ./revision { Revision }
import ./terms { tidy }
import ./vocabulary { Vocabulary }

// A tag is linked if it only gains the URI of a term that its label already named, and the curator
// didn't have to choose that term.
pub type Action = unchanged | linked | replaced | removed | queued

pub fn action_of(vocabulary: Vocabulary, tag: Tag, revision: Revision) -> Action {
  match revision.fate {
    :keep(term) if uri_of(tag) == vocabulary.terms[term].uri => :unchanged
    :keep(term) if revision.basis == :vocabulary and candidates(vocabulary, tag).has(term) =>
      :linked
    :keep(_) => :replaced
    :remove(_, _) | :discard => :removed
    :queue(_) => :queued
  }
}

pub fn tag_text(tag: Tag) -> Text {
  label = tidy(tag.label)
  uri = uri_of(tag) else return label
  if label.is_empty() { "<{uri}>" } else { "{label} <{uri}>" }
}

// `item_numbers` has each problem's number in the queue.
pub fn detail_of(
  vocabulary: Vocabulary,
  item_numbers: Map<Problem, Int>,
  revision: Revision,
) -> Text {
  claim if revision.basis is :settled(row) { result.ends_with(" (row {row})") }
  claim if revision.basis == :moved_up { result.ends_with(" (moved up)") }

  var detail = match revision.fate {
    :keep(term) => vocabulary.title(term)
    :remove(term, cover) if term == cover => "another tag has {vocabulary.title(term)}"
    :remove(term, cover) => "{vocabulary.title(term)} is implied by {vocabulary.title(cover)}"
    :queue(problem) => "item {item_numbers[problem]}: {problem.heading()}"
    :discard => "by the curator"
  }

  if revision.basis is :settled(row) { detail.add(" (row {row})") }
  if revision.basis == :moved_up { detail.add(" (moved up)") }
  detail
}
