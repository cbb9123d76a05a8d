// The curator's queue: each problem once, with the objects that it affects.
import graph
import ./problems { Problem }
import ./revision { Decision }
import ./terms { TermId }
import ./vocabulary { Vocabulary }

// An object is its record's position in the file. `objects` has each once, in that order.
pub data Item { problem: Problem, objects: List<Size> }

// Objects are added in order, so one that's already there is the last.
fn add_object(edit objects: List<Size>, object: Size) {
  if objects.last() != object { objects.push(object) }
}

// Which objects have which terms, once their records are revised.
type Usage { objects_by_term: List<List<Size>>, narrower: List<List<TermId>> }

fn Usage.new(vocabulary: Vocabulary, decisions: [List<Decision>]) -> Usage {
  var objects_by_term = List.filled(vocabulary.terms.size, List<Size>())
  for object, row in decisions {
    for decision in row {
      if decision is :keep(term) { add_object(edit objects_by_term[term], object) }
    }
  }

  var narrower = List.filled(vocabulary.terms.size, List<TermId>())
  for id, term in vocabulary.terms {
    for parent in term.broader { narrower[parent].push(id) }
  }

  Usage { objects_by_term, narrower }
}

fn Usage.tagged_with(self, terms: [TermId]) -> List<Size> {
  var objects = terms.flat_map(term => @objects_by_term[term])
  objects.sort()
  objects.dedup()
  objects
}

fn Usage.found_under(self, top: TermId) -> List<Size> {
  @tagged_with(graph.reachable([top], term => @narrower[term]).keys())
}

// A bad link affects everything below it, and a bad label only the objects that have its term.
// The other problems affect the objects whose tags they block, which are counted elsewhere.
fn Usage.affected_by(self, problem: Problem) -> List<Size> {
  match problem {
    :broader_loop(term)
      | :missing_broader(term, _)
      | :retired_broader(term, _)
      | :missing_narrower(_, term) => @found_under(term)
    :missing_label(term, _) | :several_labels(term, _) | :label_without_language(term, _) => {
      @tagged_with([term])
    }
    :shared_label(terms, _, _) => @tagged_with(terms)
    :successor_loop(_)
      | :missing_successor(_, _)
      | :no_successor(_)
      | :split(_)
      | :unknown_uri(_)
      | :unknown_label(_, _)
      | :ambiguous_label(_, _) => []
  }
}

// Returns the problems that block a tag, and the audit's faults, with the most objects first.
// `decisions` has a row for each object. In a tie, a problem that blocks a tag comes first.
pub fn queue_of(
  vocabulary: Vocabulary,
  findings: [Problem],
  decisions: [List<Decision>],
) -> List<Item> {
  claim every at in 1..result.size { result[at - 1].objects.size >= result[at].objects.size }

  // No tag that's left for the curator is forgotten.
  claim every object, row in decisions {
    every decision in row {
      if decision is :queue(problem) {
        any item in result { item.problem == problem and item.objects.has(object) }
      }
    }
  }

  var affected = Map<Problem, List<Size>>()
  for object, row in decisions {
    invariant every done in 0..object { is_listed(affected, done, decisions[done]) }

    for at, decision in row {
      invariant every done in 0..object { is_listed(affected, done, decisions[done]) }
      invariant is_listed(affected, object, row[..at])

      if decision is :queue(problem) {
        add_object(edit affected.get_or_insert(problem, []), object)
      }
    }
  }

  usage = Usage(vocabulary, decisions)
  for problem in findings {
    invariant every object, row in decisions { is_listed(affected, object, row) }

    if problem.is_fault() and not affected.has(problem) {
      affected[problem] = usage.affected_by(problem)
    }
  }

  var items = affected.map((problem, objects) => Item { problem, objects })
  items.sort_by(item => -item.objects.size)
  items
}

spec fn is_listed(affected: Map<Problem, List<Size>>, object: Size, row: [Decision]) -> Bool {
  every decision in row {
    if decision is :queue(problem) {
      affected.get(problem) is some(objects) and objects.has(object)
    }
  }
}
