// The curator's queue: each problem once, with the objects that it affects.
import ./problems { Problem }
import ./revision { Fate }
import ./rising { add_position, is_rising }
import ./tally { Tally }
import ./usage { Usage, has_term, is_under }
import ./vocabulary { Vocabulary }

// An object is its record's position in the file. The tally has each once, in that order.
pub data Item { problem: Problem, tally: Tally }

// Whether a bad link or label touches the terms that an object keeps.
pub spec fn touches(vocabulary: Vocabulary, problem: Problem, fates: [Fate]) -> Bool {
  match problem {
    :broader_loop(term)
      | :missing_broader(term, _)
      | :retired_broader(term, _)
      | :missing_narrower(_, term) => is_under(vocabulary, fates, term)
    :missing_label(term, _) | :several_labels(term, _) | :label_without_language(term, _) => {
      fates.has(:keep(term))
    }
    :shared_label(terms, _, _) => has_term(fates, terms)
    else => false
  }
}

// A bad link affects everything below it, and a bad label only the objects that have its term.
// The other problems affect the objects whose tags they block, which are counted elsewhere.
fn touched_objects(edit index: Usage, problem: Problem) -> Tally {
  claim is_rising(result.objects, index.fates_by_object.size)
  claim every object, fates in index.fates_by_object {
    result.objects.has(object) == touches(index.vocabulary, problem, fates)
  }

  match problem {
    :broader_loop(term)
      | :missing_broader(term, _)
      | :retired_broader(term, _)
      | :missing_narrower(_, term) => index.found_under(term)
    :missing_label(term, _) | :several_labels(term, _) | :label_without_language(term, _) => {
      Tally(index.tagged_with([term]))
    }
    :shared_label(terms, _, _) => Tally(index.tagged_with(terms))
    :successor_loop(_)
      | :missing_successor(_, _)
      | :no_successor(_)
      | :deleted_term(_)
      | :split(_)
      | :unknown_uri(_)
      | :unknown_label(_, _)
      | :ambiguous_label(_, _)
      | :other_scheme(_) => Tally([])
  }
}

type Affected = Map<Problem, List<Size>>

fn blocked_objects(fates_by_object: [List<Fate>]) -> Affected {
  claim every object, fates in fates_by_object { is_listed(result, object, fates) }
  claim lists_only_blocked(result, fates_by_object, fates_by_object.size)

  var affected: Affected = Map()
  for object, fates in fates_by_object {
    invariant every done in 0..object { is_listed(affected, done, fates_by_object[done]) }
    invariant lists_only_blocked(affected, fates_by_object, object)

    for at, fate in fates {
      invariant every done in 0..object { is_listed(affected, done, fates_by_object[done]) }
      invariant is_listed(affected, object, fates[..at])
      invariant lists_only_blocked(affected, fates_by_object, object + 1)

      if fate is :queue(problem) {
        add_position(edit affected.get_or_insert(problem, []), object)
      }
    }
  }

  affected
}

// Returns the problems that block a tag, and the audit's faults, with the most objects first.
// In a tie, a problem that blocks a tag comes first.
pub fn queue_of(
  vocabulary: Vocabulary,
  findings: [Problem],
  fates_by_object: [List<Fate>],
) -> List<Item> {
  claim every at in 1..result.size { result[at - 1].tally.count >= result[at].tally.count }
  claim every item in result {
    is_exact(vocabulary, fates_by_object, item.problem, item.tally.objects)
  }

  // No tag that's left for the curator is forgotten.
  claim every object, fates in fates_by_object {
    every fate in fates {
      if fate is :queue(problem) {
        any item in result { item.problem == problem and item.tally.objects.has(object) }
      }
    }
  }

  // Nor is a fault. There's nothing else, and no problem is spread over two items.
  claim every problem in findings {
    if problem.is_fault() {
      any item in result { item.problem == problem }
    }
  }

  claim every item in result {
    blocks_a_tag(fates_by_object, item.problem)
      or (findings.has(item.problem) and item.problem.is_fault())
  }

  claim every at, item in result {
    every earlier in 0..at { result[earlier].problem != item.problem }
  }

  blocked = blocked_objects(fates_by_object)
  var affected = Map<Problem, Tally>()
  for problem, objects in blocked { affected[problem] = Tally(objects) }

  var index = Usage(vocabulary, fates_by_object)
  for at, problem in findings {
    invariant every done in findings[..at] {
      if done.is_fault() { affected.has(done) }
    }

    invariant every listed, objects in blocked {
      affected.get(listed) is some(found) and found.objects == objects
    }

    invariant every listed, found in affected {
      is_exact(vocabulary, fates_by_object, listed, found.objects)
    }

    invariant every listed, _ in affected {
      blocks_a_tag(fates_by_object, listed) or (findings.has(listed) and listed.is_fault())
    }

    if problem.is_fault() and not affected.has(problem) {
      affected[problem] = touched_objects(edit index, problem)
    }
  }

  var items = affected.map((problem, found) => Item { problem, tally: found })
  items.sort_by(item => -item.tally.count)
  items
}

pub spec fn blocks_a_tag(fates_by_object: [List<Fate>], problem: Problem) -> Bool {
  any fates in fates_by_object { fates.has(:queue(problem)) }
}

// Whether the list has each object that the problem affects once, and has no other.
pub spec fn is_exact(
  vocabulary: Vocabulary,
  fates_by_object: [List<Fate>],
  problem: Problem,
  objects: [Size],
) -> Bool {
  is_rising(objects, fates_by_object.size) and every object, fates in fates_by_object {
    objects.has(object)
      == if blocks_a_tag(fates_by_object, problem) {
        fates.has(:queue(problem))
      } else {
        touches(vocabulary, problem, fates)
      }
  }
}

spec fn is_listed(affected: Affected, object: Size, fates: [Fate]) -> Bool {
  every fate in fates {
    if fate is :queue(problem) {
      affected.get(problem) is some(objects) and objects.has(object)
    }
  }
}

spec fn lists_only_blocked(affected: Affected, fates_by_object: [List<Fate>], end: Int) -> Bool {
  every problem, objects in affected {
    not objects.is_empty() and is_rising(objects, end) and every object in objects {
      object < fates_by_object.size and fates_by_object[object].has(:queue(problem))
    }
  }
}
