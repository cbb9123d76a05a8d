// The curator's queue: each problem once, with the objects that it affects.
import ./problems { Problem }
import ./revision { Revision, has_fate }
import ./rising { add_position, is_rising }
import ./tally { Tally }
import ./usage { Usage, has_term, is_under }
import ./vocabulary { Vocabulary }

// An object is its record's position in the file. The tally has each once, in that order.
pub data Item { problem: Problem, tally: Tally }

// Whether a bad link or label touches the terms that an object keeps.
pub spec fn touches(vocabulary: Vocabulary, problem: Problem, revisions: [Revision]) -> Bool {
  match problem {
    :broader_loop(term)
      | :missing_broader(term, _)
      | :retired_broader(term, _)
      | :missing_narrower(_, term) => is_under(vocabulary, revisions, term)
    :missing_label(term, _) | :several_labels(term, _) | :label_without_language(term, _) => {
      has_fate(revisions, :keep(term))
    }
    :shared_label(terms, _, _) => has_term(revisions, terms)
    else => false
  }
}

// A bad link affects everything below it, and a bad label only the objects that have its term.
// The other problems affect the objects whose tags they block, which are counted elsewhere.
fn touched_objects(edit index: Usage, problem: Problem) -> Tally {
  claim is_rising(result.objects, index.revisions_by_object.size)
  claim every object, revisions in index.revisions_by_object {
    result.objects.has(object) == touches(index.vocabulary, problem, revisions)
  }

  match problem {
    :broader_loop(term)
      | :missing_broader(term, _)
      | :retired_broader(term, _)
      | :missing_narrower(_, term) => index.found_under(term)
    :missing_label(term, _) | :several_labels(term, _) | :label_without_language(term, _) => {
      Tally(index.tagged_with([term]))
    }
    :shared_label(terms, _, _) => Tally(index.tagged_with(terms))
    :successor_loop(_)
      | :missing_successor(_, _)
      | :no_successor(_)
      | :deleted_term(_)
      | :split(_)
      | :unknown_uri(_)
      | :unknown_label(_, _)
      | :ambiguous_label(_, _)
      | :other_scheme(_) => Tally([])
  }
}

type Affected = Map<Problem, List<Size>>

fn blocked_objects(revisions_by_object: [List<Revision>]) -> Affected {
  claim every object, revisions in revisions_by_object { is_listed(result, object, revisions) }
  claim lists_only_blocked(result, revisions_by_object, revisions_by_object.size)

  var affected: Affected = Map()
  for object, revisions in revisions_by_object {
    invariant every done in 0..object { is_listed(affected, done, revisions_by_object[done]) }

    for at, revision in revisions {
      invariant every done in 0..object { is_listed(affected, done, revisions_by_object[done]) }
      invariant is_listed(affected, object, revisions[..at])
      invariant lists_only_blocked(affected, revisions_by_object, object + 1)

      if revision.fate is :queue(problem) {
        add_position(edit affected.get_or_insert(problem, []), object)
      }
    }
  }

  affected
}

// Returns the problems that block a tag, and the audit's faults, with the most objects first.
// In a tie, a problem that blocks a tag comes first.
pub fn queue_of(
  vocabulary: Vocabulary,
  findings: [Problem],
  revisions_by_object: [List<Revision>],
) -> List<Item> {
  claim every at in 1..result.size { result[at - 1].tally.count >= result[at].tally.count }
  claim every item in result {
    is_exact(vocabulary, revisions_by_object, item.problem, item.tally.objects)
  }

  // No tag that's left for the curator is forgotten.
  claim every object, revisions in revisions_by_object {
    every revision in revisions {
      if revision.fate is :queue(problem) {
        any item in result { item.problem == problem and item.tally.objects.has(object) }
      }
    }
  }

  // Nor is a fault. There's nothing else, and no problem is spread over two items.
  claim every problem in findings {
    if problem.is_fault() {
      any item in result { item.problem == problem }
    }
  }

  claim every item in result {
    blocks_a_tag(revisions_by_object, item.problem)
      or (findings.has(item.problem) and item.problem.is_fault())
  }

  claim every at, item in result {
    every earlier in 0..at { result[earlier].problem != item.problem }
  }

  blocked = blocked_objects(revisions_by_object)
  var affected = Map<Problem, Tally>()
  for problem, objects in blocked { affected[problem] = Tally(objects) }

  var index = Usage(vocabulary, revisions_by_object)
  for at, problem in findings {
    invariant every done in findings[..at] {
      if done.is_fault() { affected.has(done) }
    }

    invariant every listed, objects in blocked {
      affected.get(listed) is some(found) and found.objects == objects
    }

    invariant every listed, found in affected {
      is_exact(vocabulary, revisions_by_object, listed, found.objects)
    }

    invariant every listed, _ in affected {
      blocks_a_tag(revisions_by_object, listed) or (findings.has(listed) and listed.is_fault())
    }

    if problem.is_fault() and not affected.has(problem) {
      affected[problem] = touched_objects(edit index, problem)
    }
  }

  var items = affected.map((problem, found) => Item { problem, tally: found })
  items.sort_by(item => -item.tally.count)
  items
}

pub spec fn blocks_a_tag(revisions_by_object: [List<Revision>], problem: Problem) -> Bool {
  any revisions in revisions_by_object { has_fate(revisions, :queue(problem)) }
}

// Whether the list has each object that the problem affects once, and has no other.
pub spec fn is_exact(
  vocabulary: Vocabulary,
  revisions_by_object: [List<Revision>],
  problem: Problem,
  objects: [Size],
) -> Bool {
  is_rising(objects, revisions_by_object.size) and every object, revisions in revisions_by_object {
    objects.has(object)
      == if blocks_a_tag(revisions_by_object, problem) {
        has_fate(revisions, :queue(problem))
      } else {
        touches(vocabulary, problem, revisions)
      }
  }
}

spec fn is_listed(affected: Affected, object: Size, revisions: [Revision]) -> Bool {
  every revision in revisions {
    if revision.fate is :queue(problem) {
      affected.get(problem) is some(objects) and objects.has(object)
    }
  }
}

spec fn lists_only_blocked(
  affected: Affected,
  revisions_by_object: [List<Revision>],
  end: Int,
) -> Bool {
  every problem, objects in affected {
    not objects.is_empty() and is_rising(objects, end) and every object in objects {
      object < revisions_by_object.size and has_fate(revisions_by_object[object], :queue(problem))
    }
  }
}
