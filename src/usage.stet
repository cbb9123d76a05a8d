// Which objects have which terms, once their records are revised.
import ./links { Backlinks }
import ./revision { Revision, has_fate }
import ./rising { add_position, is_rising }
import ./tally { Tally }
import ./terms { TermId }
import ./vocabulary { Vocabulary }

pub type Usage {
  pub readonly vocabulary: read Vocabulary,
  pub readonly revisions_by_object: [List<Revision>],
  objects_by_term: List<List<Size>>,
  narrower: Backlinks,
  tallies_under: Map<TermId, Tally> = Map(),  // For the terms of the loops that have been counted.
}
  claim indexes_objects(@objects_by_term, @revisions_by_object)
  claim identical(@narrower.links, @vocabulary.broader)
  claim every top, found in @tallies_under {
    lists_under(@vocabulary, @revisions_by_object, top, found.objects)
  }

pub fn Usage.new(vocabulary: Vocabulary, revisions_by_object: [List<Revision>]) -> Usage {
  Usage {
    vocabulary,
    revisions_by_object,
    objects_by_term: index_objects(vocabulary.terms.size, revisions_by_object),
    narrower: Backlinks(vocabulary.broader),
  }
}

spec fn indexes_objects(by_term: [List<Size>], revisions_by_object: [List<Revision>]) -> Bool {
  every term, objects in by_term {
    every object: Size {
      objects.has(object)
        == (object < revisions_by_object.size
          and has_fate(revisions_by_object[object], :keep(term)))
    }
  }
}

fn index_objects(term_count: Size, revisions_by_object: [List<Revision>]) -> List<List<Size>> {
  claim indexes_objects(result, revisions_by_object)

  var by_term = List.filled(term_count, List<Size>())
  for object, revisions in revisions_by_object {
    for at, revision in revisions {
      invariant every id, objects in by_term {
        every other: Size {
          objects.has(other)
            == ((other < object and has_fate(revisions_by_object[other], :keep(id)))
              or (other == object and has_fate(revisions[..at], :keep(id))))
        }
      }

      if revision.fate is :keep(term) { add_position(edit by_term[term], object) }
    }
  }

  by_term
}

pub spec fn has_term(revisions: [Revision], terms: [TermId]) -> Bool {
  any term in terms { has_fate(revisions, :keep(term)) }
}

pub fn Usage.tagged_with(self, terms: [TermId]) -> List<Size> {
  claim is_rising(result, @revisions_by_object.size)
  claim every object, revisions in @revisions_by_object {
    result.has(object) == has_term(revisions, terms)
  }

  var objects = terms.flat_map(term => @objects_by_term[term])

  // No object is missed. Without this step, only the prover's longer search sees that.
  prove every term in terms {
    every object, revisions in @revisions_by_object {
      if has_fate(revisions, :keep(term)) {
        @objects_by_term[term].has(object) and objects.has(object)
      }
    }
  }

  objects.sort()
  objects.dedup()
  objects
}

// Whether an object keeps `top`, or a term that's under it by any broader links at all.
pub spec fn is_under(vocabulary: Vocabulary, revisions: [Revision], top: TermId) -> Bool {
  any revision in revisions {
    revision.fate is :keep(term) and vocabulary.broader.reaches(term, top)
  }
}

pub spec fn lists_under(
  vocabulary: Vocabulary,
  revisions_by_object: [List<Revision>],
  top: TermId,
  objects: [Size],
) -> Bool {
  is_rising(objects, revisions_by_object.size) and every object, revisions in revisions_by_object {
    objects.has(object) == is_under(vocabulary, revisions, top)
  }
}

// All the terms of a loop have the same objects under them, so those are only counted once.
pub fn Usage.found_under(edit self, top: TermId) -> Tally {
  claim lists_under(@vocabulary, @revisions_by_object, top, result.objects)

  if @tallies_under.get(top) is some(known) { return known }
  below = @narrower.leading_to(top)
  found = Tally(@tagged_with(below))
  if not @vocabulary.broader.is_on_loop(top) { return found }

  above = @vocabulary.broader.reached_on_loop(top)
  for term in below {
    if not above.has(term) { continue }
    proof loop_shares_objects(@vocabulary, @revisions_by_object, top, term, found.objects)
    @tallies_under[term] = found
  }

  found
}

proof fn loop_shares_objects(
  vocabulary: Vocabulary,
  revisions_by_object: [List<Revision>],
  top: TermId,
  other: TermId,
  objects: [Size],
) {
  require vocabulary.broader.reaches(top, other), vocabulary.broader.reaches(other, top)
  require lists_under(vocabulary, revisions_by_object, top, objects)
  claim lists_under(vocabulary, revisions_by_object, other, objects)

  // Each of the two leads to the other, so whatever leads to either leads to both.
  broader = vocabulary.broader
  prove every term: TermId { broader.reaches(term, top) == broader.reaches(term, other) } by {
    if broader.reaches(term, top) { links.reaches_through(broader, term, top, other) }

    // The same goes the other way.
    if broader.reaches(term, other) { links.reaches_through(broader, term, other, top) }
  }
}
