// Which objects have which terms, once their records are revised.
import ./links { Backlinks }
import ./revision { Fate }
import ./rising { add_position, is_rising }
import ./tally { Tally }
import ./terms { TermId }
import ./vocabulary { Vocabulary }

pub type Usage {
  pub readonly vocabulary: read Vocabulary,
  pub readonly fates_by_object: [List<Fate>],
  objects_by_term: List<List<Size>>,
  narrower: Backlinks,
  tallies_under: Map<TermId, Tally> = Map(),  // For the terms of the loops that have been counted.
}
  claim indexes_objects(@objects_by_term, @fates_by_object)
  claim identical(@narrower.links, @vocabulary.broader)
  claim every top, found in @tallies_under {
    lists_under(@vocabulary, @fates_by_object, top, found.objects)
  }

pub fn Usage.new(vocabulary: Vocabulary, fates_by_object: [List<Fate>]) -> Usage {
  Usage {
    vocabulary,
    fates_by_object,
    objects_by_term: index_objects(vocabulary.terms.size, fates_by_object),
    narrower: Backlinks(vocabulary.broader),
  }
}

spec fn indexes_objects(by_term: [List<Size>], fates_by_object: [List<Fate>]) -> Bool {
  every term, objects in by_term {
    every object: Size {
      objects.has(object)
        == (object < fates_by_object.size and fates_by_object[object].has(:keep(term)))
    }
  }
}

fn index_objects(term_count: Size, fates_by_object: [List<Fate>]) -> List<List<Size>> {
  claim indexes_objects(result, fates_by_object)

  var by_term = List.filled(term_count, List<Size>())
  for object, fates in fates_by_object {
    invariant every id, objects in by_term {
      every other: Size {
        objects.has(other) == (other < object and fates_by_object[other].has(:keep(id)))
      }
    }

    for at, fate in fates {
      invariant every id, objects in by_term {
        every other: Size {
          objects.has(other)
            == ((other < object and fates_by_object[other].has(:keep(id)))
              or (other == object and fates[..at].has(:keep(id))))
        }
      }

      if fate is :keep(term) { add_position(edit by_term[term], object) }
    }
  }

  by_term
}

pub spec fn has_term(fates: [Fate], terms: [TermId]) -> Bool {
  any term in terms { fates.has(:keep(term)) }
}

pub fn Usage.tagged_with(self, terms: [TermId]) -> List<Size> {
  claim is_rising(result, @fates_by_object.size)
  claim every object, fates in @fates_by_object { result.has(object) == has_term(fates, terms) }

  var objects = terms.flat_map(term => @objects_by_term[term])

  // No object is missed. Without this step, only the prover's longer search sees that.
  prove every term in terms {
    every object, fates in @fates_by_object {
      if fates.has(:keep(term)) { @objects_by_term[term].has(object) and objects.has(object) }
    }
  }

  objects.sort()
  objects.dedup()
  objects
}

// Whether an object keeps `top`, or a term that's under it by any broader links at all.
pub spec fn is_under(vocabulary: Vocabulary, fates: [Fate], top: TermId) -> Bool {
  any fate in fates {
    fate is :keep(term) and vocabulary.broader.reaches(term, top)
  }
}

pub spec fn lists_under(
  vocabulary: Vocabulary,
  fates_by_object: [List<Fate>],
  top: TermId,
  objects: [Size],
) -> Bool {
  is_rising(objects, fates_by_object.size) and every object, fates in fates_by_object {
    objects.has(object) == is_under(vocabulary, fates, top)
  }
}

// All the terms of a loop have the same objects under them, so those are only counted once.
pub fn Usage.found_under(edit self, top: TermId) -> Tally {
  claim lists_under(@vocabulary, @fates_by_object, top, result.objects)

  if @tallies_under.get(top) is some(known) { return known }
  below = @narrower.leading_to(top)
  found = Tally(@tagged_with(below))
  if not @vocabulary.broader.is_on_loop(top) { return found }

  above = @vocabulary.broader.reached_on_loop(top)
  for term in below {
    if not above.has(term) { continue }
    proof loop_shares_objects(@vocabulary, @fates_by_object, top, term, found.objects)
    @tallies_under[term] = found
  }

  found
}

proof fn loop_shares_objects(
  vocabulary: Vocabulary,
  fates_by_object: [List<Fate>],
  top: TermId,
  other: TermId,
  objects: [Size],
) {
  require vocabulary.broader.reaches(top, other), vocabulary.broader.reaches(other, top)
  require lists_under(vocabulary, fates_by_object, top, objects)
  claim lists_under(vocabulary, fates_by_object, other, objects)

  // Each of the two leads to the other, so whatever leads to either leads to both.
  broader = vocabulary.broader
  prove every term: TermId { broader.reaches(term, top) == broader.reaches(term, other) } by {
    if broader.reaches(term, top) { links.reaches_through(broader, term, top, other) }
    if broader.reaches(term, other) { links.reaches_through(broader, term, other, top) }
  }
}
