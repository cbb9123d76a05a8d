// Finds what's wrong with a vocabulary, whatever the records use.
import printf
import ./problems { Problem }
import ./rising { add_position }
import ./terms { Language, Status, Term, TermId, label_key, main_language }
import ./vocabulary { Vocabulary }

// Nobody keeps up a retired term's place in the hierarchy, so its broader links aren't judged.
fn broader_problems(terms: [Term], id: TermId) -> List<Problem> {
  terms[id].broader.filter_map(broader => match (terms[id].status, terms[broader].status) {
    (:current, :missing) => some(Problem.missing_broader(id, broader))
    (:current, :retired) => some(Problem.retired_broader(id, broader))
    (:missing, :current) => some(Problem.missing_narrower(broader, id))
    else => none
  })
}

fn successor_problems(terms: [Term], id: TermId) -> List<Problem> {
  term = terms[id]
  var problems = List<Problem>()
  if term.status == :retired and term.successors.is_empty() { problems.push(:no_successor(id)) }
  if term.is_deleted and term.labels.is_empty() { problems.push(:deleted_term(id)) }
  if term.successors.size > 1 { problems.push(:split(id)) }
  for successor in term.successors {
    if terms[successor].status == :missing { problems.push(:missing_successor(id, successor)) }
  }

  problems
}

fn label_problems(term: Term, id: TermId) -> List<Problem> {
  var problems = List<Problem>()
  if term.status != :current { return problems }
  for language in Language.all {
    if term.preferred_label(language.code) is none { problems.push(:missing_label(id, language)) }
  }

  for label in term.labels {
    if label.language.is_empty() {
      problems.push_unique(:label_without_language(id, label.text))
    } else if term.preferred_texts(label.language).size > 1 {
      problems.push_unique(:several_labels(id, label.language))
    }
  }

  problems
}

// Finds the current terms that a reader of one language couldn't tell apart.
fn shared_labels(terms: [Term]) -> List<Problem> {
  var owners = Map<(Text, Text), List<TermId>>()
  for id, term in terms {
    if term.status != :current { continue }
    for label in term.labels {
      if not label.is_preferred or label.language.is_empty() { continue }
      edit ids = owners.get_or_insert((label_key(label.text), main_language(label.language)), [])
      add_position(edit ids, id)
    }
  }

  var problems = List<Problem>()
  for (label, language), ids in owners {
    if ids.size > 1 { problems.push(:shared_label(ids, label, language)) }
  }

  problems
}

// Returns the loops, then each term's problems in the vocabulary's order, and then shared labels.
pub fn find_problems(vocabulary: Vocabulary) -> List<Problem> {
  // A mistyped `replaces` reads as such a term and can hide a split, so none goes unnoted.
  claim notes_deleted_terms(result, vocabulary.terms)

  var problems = List<Problem>()
  for first in vocabulary.broader.loop_starts() { problems.push(:broader_loop(first)) }
  for first in vocabulary.successors.loop_starts() { problems.push(:successor_loop(first)) }
  for id in 0..vocabulary.terms.size {
    invariant notes_deleted_terms(problems, vocabulary.terms[..id])

    problems.append(broader_problems(vocabulary.terms, id))
    problems.append(successor_problems(vocabulary.terms, id))
    problems.append(label_problems(vocabulary.terms[id], id))
  }

  problems + shared_labels(vocabulary.terms)
}

pub spec fn notes_deleted_terms(problems: [Problem], terms: [Term]) -> Bool {
  every id, term in terms {
    if term.is_deleted and term.labels.is_empty() { problems.has(:deleted_term(id)) }
  }
}

fn count_terms(vocabulary: Vocabulary, status: Status) -> Int {
  vocabulary.terms.count(term => term.status == status)
}

// Returns a line for each problem, and then the totals.
pub fn report(vocabulary: Vocabulary, problems: [Problem]) -> Text {
  var text = ""
  for problem in problems {
    severity = if problem.is_fault() { "fault" } else { "note" }
    description = printf.replace_control_chars(problem.description(vocabulary))
    text.add("{severity}: {problem.heading()}: {description}\n")
  }

  current = count_terms(vocabulary, :current).with_noun("current term", "current terms")
  retired = count_terms(vocabulary, :retired).with_commas()
  faults = problems.count(problem => problem.is_fault()).with_noun("fault", "faults")
  text + "{current}, {retired} retired, {faults}\n"
}
