// What the curator has decided, and which row governs a tag.
import unicode
import ./meaning { resolve }
import ./problems { Problem }
import ./records { Record, Tag, object_name }
import ./sheet { Likeness, Row, Sheet, likeness }
import ./succession { Outcome, follow }
import ./terms { Term, TermId, label_key }
import ./vocabulary { Vocabulary }

pub type Verdict = remove | later | term(TermId)

pub data Ruling { row: Size, verdict: Verdict }

// The name of an object, which is empty for all of them, and the tags that a row is about.
pub type Scope = (Text, Likeness)

// A sheet without bad rows. `by_scope` is in the sheet's order.
pub type Rulings { pub readonly by_scope: Map<Scope, Ruling> }

// Why a row is bad. It may have several of these.
pub data Reason { row: Size, text: Text }

pub data BadRows { reasons: List<Reason> }

pub fn BadRows.lines(self) -> List<Text> { @reasons.map(it => "row {it.row}: {it.text}") }

pub fn Rulings.empty() -> Rulings { Rulings { by_scope: Map() } }

pub fn Rulings.new(vocabulary: Vocabulary, records: [Record], filled: Sheet) -> Rulings {
  // No row is lost or overwritten by another, and no ruling is made up.
  claim if succeeds {
    every row in filled.rows { has_row(vocabulary, result.by_scope, row) }
  }

  // No decision names one term in words and another by its URI.
  claim if succeeds {
    every row in filled.rows { is_consistent(vocabulary, row.decision) }
  }

  claim if succeeds {
    every scope, _ in result.by_scope {
      any row in filled.rows { scope == (row.object, row.tag) }
    }
  }

  claim if succeeds { filled.stray_cells.is_empty() }
  claim if filled.rows.is_empty() and filled.stray_cells.is_empty() {
    succeeds and identical(result, Rulings.empty())
  }

  var name_counts = Map<Text, Int>()
  for object in 0..records.size { name_counts.increment(object_name(records, object)) }

  var by_scope = Map<Scope, Ruling>(), first_rows = Map<Scope, Size>()
  var reasons = filled.stray_cells.map(cell => Reason {
    row: cell.row,
    text: "its cell \"{cell.text}\" has no heading",
  })

  for at, row in filled.rows {
    invariant every taken, _ in by_scope { first_rows.has(taken) }
    invariant if reasons.is_empty() {
      every done in filled.rows[..at] {
        has_row(vocabulary, by_scope, done) and is_consistent(vocabulary, done.decision)
      }
    }

    if name_counts.get(row.object) is some(count) and count > 1 {
      reasons.push(Reason {
        row: row.number,
        text: "its object \"{row.object}\" names {count} records",
      })
    }

    scope: Scope = (row.object, row.tag)
    if first_rows.get(scope) is some(earlier) {
      reasons.push(Reason {
        row: row.number,
        text: "it's for the same object and tags as row {earlier}",
      })
    } else {
      first_rows[scope] = row.number
    }

    verdict = verdict_of(vocabulary, row.decision) catch bad {
      reasons.push(Reason { row: row.number, text: bad.reason })
      continue
    }

    by_scope[scope] = Ruling { row: row.number, verdict }
  }

  reasons.sort_by_int(reason => reason.row)
  if not reasons.is_empty() { fail BadRows { reasons } }
  Rulings { by_scope }
}

spec fn has_row(vocabulary: Vocabulary, by_scope: Map<Scope, Ruling>, row: Row) -> Bool {
  by_scope.get((row.object, row.tag)) is some(ruling)
    and ruling.row == row.number
    and says(vocabulary, row.decision, ruling.verdict)
}

spec fn says(vocabulary: Vocabulary, decision: Str, verdict: Verdict) -> Bool {
  if decision.equals_no_case_ascii("remove") { return verdict == :remove }
  if decision.equals_no_case_ascii("later") { return verdict == :later }
  :term(term) = verdict else return false

  // A decision's term is found as that of a tag without a language would be.
  tag = Tag { uri: label_and_uri(decision).map(((_, uri)) => uri), label: decision }
  if resolve(vocabulary, tag) returns outcome { outcome == :current(term) }
}

spec fn is_consistent(vocabulary: Vocabulary, decision: Str) -> Bool {
  if decision.strip_suffix(">") is some(rest)
      and rest.cut_last('<') is (words, some(uri))
      and not unicode.trim(words).is_empty()
      and not uri.trim().is_empty() {
    any term in vocabulary.terms {
      term.uri == uri.trim()
        and any label in term.labels { match_as_labels(label.text, unicode.trim(words)) }
    }
  }
}

spec fn match_as_labels(one: Str, other: Str) -> Bool {
  if label_key(one) returns key and label_key(other) returns other_key { key == other_key }
}

data BadDecision { reason: Text }

fn verdict_of(vocabulary: Vocabulary, decision: Str) -> Verdict {
  claim if succeeds {
    says(vocabulary, decision, result) and is_consistent(vocabulary, decision)
  }

  if decision.equals_no_case_ascii("remove") { return :remove }
  if decision.equals_no_case_ascii("later") { return :later }
  (words, uri) = label_and_uri(decision)
    else return term_verdict(vocabulary, resolve(vocabulary, Tag { label: decision }))

  named = vocabulary.with_uri(uri) else fail blocked_by(vocabulary, :unknown_uri(uri))
  verdict = term_verdict(vocabulary, follow(vocabulary, named))
  check_label(vocabulary.terms[named], words)
  verdict
}

fn term_verdict(vocabulary: Vocabulary, outcome: Outcome) -> Verdict {
  match outcome {
    :current(term) => :term(term)
    :blocked(problem) => fail blocked_by(vocabulary, problem)
  }
}

fn blocked_by(vocabulary: Vocabulary, problem: Problem) -> BadDecision {
  BadDecision { reason: "{problem.heading()}: {problem.description(vocabulary)}" }
}

// The URI decides, so any words before it but a label of its own term would be lost.
fn check_label(term: Term, words: Str) {
  if words.is_empty() { return }
  if term.labels.any(label => label.text == words) { return }  // This saves working out the keys.

  key = label_key(words)
  if not term.labels.any(label => label_key(label.text) == key) {
    fail BadDecision { reason: "\"{words}\" isn't a label of {term.title()}" }
  }
}

// Splits a decision that closes with a <URI>.
fn label_and_uri(decision: Str) -> (Str, Str)? {
  (words, closing) = (try decision.strip_suffix(">")).cut_last('<')
  uri = (try closing).trim()
  if uri.is_empty() { none } else { (unicode.trim(words), uri) }
}

// Returns the ruling that governs this tag of the named object, if any does.
pub fn Rulings.governing(self, vocabulary: Vocabulary, object: Str, tag: Tag) -> Ruling? {
  claim if resolve(vocabulary, tag) is :blocked(problem) and problem is not :other_scheme(_) {
    has_own_row = @by_scope.has((object, likeness(tag)))
    result == @by_scope.get((if has_own_row { object } else { "" }, likeness(tag)))
  } else {
    result is none
  }

  if @by_scope.is_empty() { return none }  // An update without a sheet does no work for one.
  alike = likeness(tag)
  ruling = try (@by_scope.get((object, alike)) else @by_scope.get(("", alike)))
  if resolve(vocabulary, tag) is :current(_) | :blocked(:other_scheme(_)) { none } else { ruling }
}
