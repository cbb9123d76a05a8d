// The terms of a vocabulary, and their labels.
import unicode

// A term's position in its vocabulary.
pub type TermId = Size

// A missing term is one that a link names, but that the vocabulary doesn't describe.
pub type Status = current | retired | missing

// `language` is as `usual_language` writes it, such as "nl" or "en-gb", or else empty.
pub data Label { text: Text, language: Text, is_preferred: Bool }

pub data Term {
  uri: Text,
  status: Status = :missing,
  is_deleted: Bool = false,  // It's only a term because another one replaces it.
  labels: List<Label> = [],
  broader: List<TermId> = [],
  successors: List<TermId> = [],
}

// The languages that every current term should have a preferred label in. The museum's own is
// first.
pub table Language | code: Str | title: Str {
  dutch            | "nl"      | "Dutch"
  english          | "en"      | "English"
}

// Returns a language's usual code without its region, so that nl-BE, nl_NL and dut count as Dutch.
pub fn main_language(tag: Str) -> Text {
  code = tag[..code_size(tag)].lower_ascii()
  match code {
    "dut" | "nld" => "nl"
    "eng" => "en"
    else => code
  }
}

// Returns a language's usual code with its region, in lower case, as in "nl-be" for DUT_BE.
pub fn usual_language(tag: Str) -> Text {
  main_language(tag) + tag[code_size(tag)..].replace("_", "-").lower_ascii()
}

const separators = ascii_set("-_")

fn code_size(tag: Str) -> Size { tag.find_in(separators) else tag.size }

// Whether this label can be meant in that language. If either is unstated, it can.
pub fn Label.suits(self, language: Str) -> Bool {
  if @language.is_empty() or language.is_empty() or @language == language { return true }
  main_language(@language) == main_language(language)
}

// Returns text without the line breaks and indentation that an XML file's layout adds.
pub fn tidy(text: Str) -> Text { unicode.trim(text).words().list().join(" ") }

// Labels with the same key count as the same, whatever their case and spacing.
pub fn label_key(text: Str) -> Text { unicode.name_key(unicode.words(text).join(" ")) }

// SKOS allows a term only one of these for each language tag.
pub fn Term.preferred_texts(self, language: Str) -> List<Text> {
  @labels.filter(it => it.is_preferred and it.language == language).map(it => it.text)
}

// Prefers a label with exactly this tag to one from another region.
pub fn Term.preferred_label(self, language: Str) -> read Label? {
  usual = usual_language(language)
  @labels.first_where(it => it.is_preferred and it.language == usual)
    else @labels.first_where(it => {
      it.is_preferred and main_language(it.language) == main_language(language)
    })
}

// Returns the preferred label in Dutch, or else in English, or else in any language.
pub fn Term.main_label(self) -> read Label? {
  @preferred_label(Language.dutch.code)
    else @preferred_label(Language.english.code)
    else @labels.first_where(it => it.is_preferred)
}

// How reports name a term.
pub fn Term.title(self) -> Text {
  if @main_label() is some(label) { "{label.text} <{@uri}>" } else { "<{@uri}>" }
}
