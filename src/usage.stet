// Which objects have which terms, once their records are revised.
import ./links { Steps }
import ./revision { Fate }
import ./rising { add_position, is_rising }
import ./tally { Tally }
import ./terms { TermId }
import ./vocabulary { Vocabulary }

pub type Usage {
  pub readonly vocabulary: read Vocabulary,
  pub readonly fates_by_object: [List<Fate>],
  objects_by_term: List<List<Size>>,
  narrower: List<List<TermId>>,
  tallies_under: Map<TermId, Tally> = Map(),  // For the terms of the loops that have been counted.
}
  claim indexes_objects(@objects_by_term, @fates_by_object)
  claim is_reverse(@narrower, @vocabulary.broader.targets)
  claim every top, found in @tallies_under {
    lists_under(@vocabulary, @fates_by_object, top, found.objects)
  }

pub fn Usage.new(vocabulary: Vocabulary, fates_by_object: [List<Fate>]) -> Usage {
  Usage {
    vocabulary,
    fates_by_object,
    objects_by_term: index_objects(vocabulary.terms.size, fates_by_object),
    narrower: reverse_links(vocabulary.broader.targets),
  }
}

spec fn indexes_objects(by_term: [List<Size>], fates_by_object: [List<Fate>]) -> Bool {
  every term, objects in by_term {
    every object: Size {
      objects.has(object)
        == (object < fates_by_object.size and fates_by_object[object].has(:keep(term)))
    }
  }
}

fn index_objects(term_count: Size, fates_by_object: [List<Fate>]) -> List<List<Size>> {
  claim indexes_objects(result, fates_by_object)

  var by_term = List.filled(term_count, List<Size>())
  for object, fates in fates_by_object {
    invariant every id, objects in by_term {
      every other: Size {
        objects.has(other) == (other < object and fates_by_object[other].has(:keep(id)))
      }
    }

    for at, fate in fates {
      invariant every id, objects in by_term {
        every other: Size {
          objects.has(other)
            == ((other < object and fates_by_object[other].has(:keep(id)))
              or (other == object and fates[..at].has(:keep(id))))
        }
      }

      if fate is :keep(term) { add_position(edit by_term[term], object) }
    }
  }

  by_term
}

spec fn is_reverse(sources: [List<TermId>], targets: [List<TermId>]) -> Bool {
  sources.size == targets.size and every to, row in sources {
    every from: TermId {
      row.has(from) == (from < targets.size and targets[from].has(to))
    }
  }
}

fn reverse_links(targets: [List<TermId>]) -> List<List<TermId>> {
  claim is_reverse(result, targets)

  var sources = List.filled(targets.size, List<TermId>())
  for from, row in targets {
    invariant every id, found in sources {
      every other: TermId {
        found.has(other) == (other < from and targets[other].has(id))
      }
    }

    for at, to in row {
      invariant every id, found in sources {
        every other: TermId {
          found.has(other)
            == ((other < from and targets[other].has(id)) or (other == from and row[..at].has(id)))
        }
      }

      sources[to].push(from)
    }
  }

  sources
}

pub spec fn has_term(fates: [Fate], terms: [TermId]) -> Bool {
  any term in terms { fates.has(:keep(term)) }
}

pub fn Usage.tagged_with(self, terms: [TermId]) -> List<Size> {
  claim is_rising(result, @fates_by_object.size)
  claim every object, fates in @fates_by_object { result.has(object) == has_term(fates, terms) }

  var objects = terms.flat_map(term => @objects_by_term[term])

  // No object is missed. Without this step, only the prover's longer search sees that.
  prove every term in terms {
    every object, fates in @fates_by_object {
      if fates.has(:keep(term)) { @objects_by_term[term].has(object) and objects.has(object) }
    }
  }

  objects.sort()
  objects.dedup()
  objects
}

// Whether an object keeps `top`, or a term that's under it by any broader links at all.
pub spec fn is_under(vocabulary: Vocabulary, fates: [Fate], top: TermId) -> Bool {
  any fate in fates {
    fate is :keep(term) and vocabulary.broader.reaches(term, top)
  }
}

pub spec fn lists_under(
  vocabulary: Vocabulary,
  fates_by_object: [List<Fate>],
  top: TermId,
  objects: [Size],
) -> Bool {
  is_rising(objects, fates_by_object.size) and every object, fates in fates_by_object {
    objects.has(object) == is_under(vocabulary, fates, top)
  }
}

// All the terms of a loop have the same objects under them, so those are only counted once.
pub fn Usage.found_under(edit self, top: TermId) -> Tally {
  claim lists_under(@vocabulary, @fates_by_object, top, result.objects)

  if @tallies_under.get(top) is some(known) { return known }
  below = @terms_under(top)
  found = Tally(@tagged_with(below))
  if not @vocabulary.broader.is_on_loop(top) { return found }

  above = @vocabulary.broader.reached_on_loop(top)
  for term in below {
    if not above.has(term) { continue }
    proof loop_shares_objects(@vocabulary, @fates_by_object, top, term, found.objects)
    @tallies_under[term] = found
  }

  found
}

proof fn loop_shares_objects(
  vocabulary: Vocabulary,
  fates_by_object: [List<Fate>],
  top: TermId,
  other: TermId,
  objects: [Size],
) {
  require vocabulary.broader.reaches(top, other), vocabulary.broader.reaches(other, top)
  require lists_under(vocabulary, fates_by_object, top, objects)
  claim lists_under(vocabulary, fates_by_object, other, objects)

  // Each of the two leads to the other, so whatever leads to either leads to both.
  broader = vocabulary.broader
  prove every term: TermId { broader.reaches(term, top) == broader.reaches(term, other) } by {
    if broader.reaches(term, top) { links.reaches_through(broader, term, top, other) }
    if broader.reaches(term, other) { links.reaches_through(broader, term, other, top) }
  }
}

fn Usage.terms_under(self, top: TermId) -> List<TermId> {
  require top < @narrower.size
  claim every term in result { @vocabulary.broader.reaches(term, top) }
  claim every term: TermId {
    if @vocabulary.broader.reaches(term, top) { result.has(term) }
  }

  // This is graph.reachable written out, since that one's claims aren't proved for a TermId.
  var found: List<TermId> = [top], seen = Set.of([top]), done = 0
  prove @vocabulary.broader.leads_to(top, top, 0)
  while done < found.size {
    invariant 0 <= done <= found.size
      and found.has(top)
      and every term: TermId { seen.has(term) == found.has(term) }
    invariant every term in found {
      term < @narrower.size and @vocabulary.broader.reaches(term, top)
    }

    invariant every term in found[..done] {
      every below in @narrower[term] { seen.has(below) }
    }

    parent = found[done]
    for at, child in @narrower[parent] {
      invariant done < found.size
        and found[done] == parent
        and found.has(top)
        and every term: TermId { seen.has(term) == found.has(term) }
      invariant every term in found {
        term < @narrower.size and @vocabulary.broader.reaches(term, top)
      }

      invariant every term in found[..done] {
        every below in @narrower[term] { seen.has(below) }
      }

      invariant every below in @narrower[parent][..at] { seen.has(below) }

      proof links.reaches_from_earlier(@vocabulary.broader, child, parent, top)
      if seen.add(child) { found.push(child) }
    }

    done += 1
  }

  prove every term: TermId, steps: Steps {
    if @vocabulary.broader.leads_to(term, top, steps.count) { found.has(term) }
  } by {
    under_is_found(self, top, found, term, steps.count)
  }

  found
}

proof fn under_is_found(usage: Usage, top: TermId, found: [TermId], term: TermId, steps: Int) {
  require found.has(top), usage.vocabulary.broader.leads_to(term, top, steps)
  require every parent in found {
    parent < usage.narrower.size and every child in usage.narrower[parent] { found.has(child) }
  }

  claim found.has(term)
  decreases steps

  broader = usage.vocabulary.broader
  if term == top { return }
  if broader.targets[term].first_where(next => broader.leads_to(next, top, steps - 1))
      is some(next) {
    under_is_found(usage, top, found, next, steps - 1)
  }
}
