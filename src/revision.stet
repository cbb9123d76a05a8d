// Decides what happens to each tag of one record.
import unicode
import ./broadening { Move, move_up, rises_to }
import ./links
import ./meaning { candidates, resolve, retagged, uri_of }
import ./problems { Problem }
import ./rdf { Statement }
import ./records { Tag }
import ./redundancy
import ./rulings { Ruling, Rulings }
import ./skos { Roster, stated_link }
import ./succession { Outcome, is_stuck_at, meets_split }
import ./terms { TermId }
import ./vocabulary { Vocabulary }

// A removed tag's `cover` is the kept term that implies it, or its own term if it's a duplicate.
// A tag that the curator removes is discarded, and never gets a term.
pub type Fate = keep(term: TermId) | remove(term: TermId, cover: TermId) | queue(Problem) | discard

pub fn Fate.outcome(self) -> Outcome? {
  match self {
    :keep(term) | :remove(term, _) => :current(term)
    :queue(problem) => :blocked(problem)
    :discard => none
  }
}

// What a tag's fate rests on. A row of the sheet settles a tag, or defers it by saying "later".
pub type Basis = vocabulary | moved_up | settled(row: Size) | deferred(row: Size)

// What happens to one tag, and why.
pub data Revision { fate: Fate, basis: Basis }

pub spec fn has_fate(revisions: [Revision], fate: Fate) -> Bool {
  any found in revisions { found.fate == fate }
}

// Returns what a tag comes to once the curator has had a say, or none if it's discarded.
fn ruled_outcome(vocabulary: Vocabulary, ruling: Ruling?, tag: Tag) -> Outcome? {
  match ruling?.verdict {
    some(:remove) => none
    some(:term(term)) => :current(term)
    some(:later) | none => resolve(vocabulary, tag)
  }
}

// A tag can move up if it's stuck at a retired term that nothing replaces, and no row governs it.
fn move_for(vocabulary: Vocabulary, ruling: Ruling?, tag: Tag) -> Move? {
  if ruling is not none { return none }
  :blocked(:no_successor(stuck)) = resolve(vocabulary, tag) else return none
  move_up(vocabulary, stuck)
}

// A move along a loop is left to `move_along_loops`, which may not make it.
fn basis_of(ruling: Ruling?, way_up: Move?) -> Basis {
  match ruling {
    some(Ruling { row, verdict: :later }) => :deferred(row)
    some(Ruling { row, .. }) => :settled(row)
    none => if way_up is some(up) and not up.uses_loop { :moved_up } else { :vocabulary }
  }
}

// Terms are replaced first, so that only the links of the terms that end up in the record count.
// A tag that's qualified or waits for the curator is never removed, and never removes another.
pub fn decide(
  vocabulary: Vocabulary,
  rulings: Rulings,
  object: Str,
  tags: [Tag],
  may_broaden: Bool = false,
) -> List<Revision> {
  claim result.size == tags.size

  // A tag comes to what the row that governs it says, and otherwise to what the vocabulary does. If
  // it doesn't move up after all, it keeps its problem.
  claim every at, tag in tags {
    match rulings.governing(vocabulary, object, tag)?.verdict {
      some(:remove) => result[at].fate == :discard
      some(:term(term)) => result[at].fate.outcome() == :current(term)
      none if may_broaden and resolve(vocabulary, tag) is :blocked(:no_successor(stuck)) => {
        result[at].fate == :queue(:no_successor(stuck))
          or (move_up(vocabulary, stuck) is some(up)
            and result[at].fate.outcome() == :current(up.term))
      }
      else => result[at].fate.outcome() == resolve(vocabulary, tag)
    }
  }

  // The basis names the row that governs a tag. Without one, a blocked tag that gets a term has
  // moved up, and no other has.
  claim every at, tag in tags {
    basis = result[at].basis
    if rulings.governing(vocabulary, object, tag) is some(ruling) {
      if ruling.verdict == :later {
        basis == :deferred(ruling.row)
      } else {
        basis == :settled(ruling.row)
      }
    } else if resolve(vocabulary, tag) is :blocked(_)
        and result[at].fate.outcome() is some(:current(_)) {
      basis == :moved_up
    } else {
      basis == :vocabulary
    }
  }

  // If a blocked tag gets a term without a row, each term that it may mean leads up to that one.
  claim every at, tag in tags {
    if resolve(vocabulary, tag) is :blocked(problem)
        and rulings.governing(vocabulary, object, tag) is none
        and result[at].fate.outcome() is some(:current(term)) {
      may_broaden
        and problem is :no_successor(stuck)
        and candidates(vocabulary, tag).all(id => is_stuck_at(vocabulary, id, stuck))
        and rises_to(vocabulary, stuck, term, may_loop: true)
    }
  }

  // No sheet can discard or redirect a tag that the vocabulary is clear about.
  claim every at, tag in tags {
    if resolve(vocabulary, tag) is :current(term) { result[at].fate.outcome() == :current(term) }
  }

  // A removal rests on a tag that stays, and on links that touch no loop.
  claim every at, found in result {
    if found.fate is :remove(term, cover) {
      not tags[at].is_qualified
        and vocabulary.sound_broader.reaches(cover, term)
        and any other, tag in tags { not tag.is_qualified and result[other].fate == :keep(cover) }
    }
  }

  // Nor did the removed tag, or the one that it's removed for, need a loop to get its term.
  claim every at, found in result {
    if found.fate is :remove(term, cover) {
      needs_no_loop(vocabulary, rulings, object, tags[at], term) and any other, tag in tags {
        not tag.is_qualified
          and result[other].fate == :keep(cover)
          and needs_no_loop(vocabulary, rulings, object, tag, cover)
      }
    }
  }

  // Whatever heading a removed tag was under, by any broader links at all, a kept tag is under too.
  claim every found in result {
    every heading: TermId {
      if found.fate is :remove(term, _) and vocabulary.broader.reaches(term, heading) {
        any other in result {
          other.fate is :keep(kept) and vocabulary.broader.reaches(kept, heading)
        }
      }
    }
  } by {
    if found.fate is :remove(term, cover) { cover_is_under(vocabulary, cover, term, heading) }
  }

  // If any term that a tag may mean leads to a split, the tag goes to the curator.
  claim every at, tag in tags {
    if candidates(vocabulary, tag).any(id => meets_split(vocabulary, id)) {
      result[at].fate is :queue(_) or result[at].basis is :settled(_)
    }
  }

  // A tag from another vocabulary stays queued, whatever its label and whatever the sheet says.
  claim every at, tag in tags {
    if is_foreign(vocabulary, tag) { result[at].fate is :queue(_) }
  }

  governing = tags.map(tag => rulings.governing(vocabulary, object, tag))
  moves = List.filled_by(tags.size, at => {
    if may_broaden { move_for(vocabulary, governing[at], tags[at]) } else { none }
  })

  outcomes = List.filled_by(tags.size, at => match moves[at] {
    some(up) if not up.uses_loop => some(Outcome.current(up.term))
    else => ruled_outcome(vocabulary, governing[at], tags[at])
  })

  first_at = first_plain_tags(tags, outcomes)
  covers = redundancy.most_specific(vocabulary.sound_broader, first_at.keys())
  var revisions = List.filled_by(tags.size, at => {
    fate: Fate = match outcomes[at] {
      none => :discard
      some(:blocked(problem)) => :queue(problem)
      some(:current(term)) if tags[at].is_qualified => :keep(term)
      some(:current(term)) if covers[term] == term and first_at[term] == at => :keep(term)
      some(:current(term)) => :remove(term, covers[term])
    }

    Revision { fate, basis: basis_of(governing[at], moves[at]) }
  })

  move_along_loops(vocabulary, tags, moves, edit revisions)
  revisions
}

// No removal may rest on a loop. So these moves come after the removals, and a tag stays queued if
// its move would call for another one.
fn move_along_loops(
  vocabulary: Vocabulary,
  tags: [Tag],
  moves: [Move?],
  edit revisions: List<Revision>,
) {
  require moves.size == tags.size, revisions.size == tags.size
  claim only_moves_along_loops(moves, old revisions, revisions)

  for at, tag in tags {
    up = moves[at] else continue
    if not up.uses_loop { continue }
    calls_for_removal = not tag.is_qualified and any other, found in revisions {
      found.fate is :keep(kept)
        and not tags[other].is_qualified
        and redundancy.either_implies(vocabulary.sound_broader, kept, up.term)
    }

    if not calls_for_removal {
      revisions[at] = Revision { fate: :keep(up.term), basis: :moved_up }
    }
  }
}

spec fn only_moves_along_loops(moves: [Move?], before: [Revision], after: [Revision]) -> Bool {
  before.size == moves.size and after.size == moves.size and every at, found in after {
    found == before[at]
      or (moves[at] is some(up)
        and up.uses_loop
        and found.fate == :keep(up.term)
        and found.basis == :moved_up)
  }
}

spec fn needs_no_loop(
  vocabulary: Vocabulary,
  rulings: Rulings,
  object: Str,
  tag: Tag,
  term: TermId,
) -> Bool {
  if resolve(vocabulary, tag) returns outcome
      and outcome is :blocked(:no_successor(stuck))
      and rulings.governing(vocabulary, object, tag) returns ruling
      and ruling is none {
    rises_to(vocabulary, stuck, term, may_loop: false)
  }
}

spec fn is_foreign(vocabulary: Vocabulary, tag: Tag) -> Bool {
  scheme = unicode.trim(tag.scheme)
  not scheme.is_empty() and not vocabulary.schemes.has(scheme) and every term in vocabulary.terms {
    if tag.uri is some(ref) and ref.trim() == term.uri { term.status == :missing }
  }
}

// Maps each term of an unqualified tag to the position of the first such tag.
fn first_plain_tags(tags: [Tag], outcomes: [Outcome?]) -> Map<TermId, Size> {
  require outcomes.size == tags.size
  claim every term, at in result {
    at < tags.size and not tags[at].is_qualified and outcomes[at] == :current(term)
  }

  var first_at = Map<TermId, Size>()
  for at, outcome in outcomes {
    if outcome is some(:current(term)) and not tags[at].is_qualified and not first_at.has(term) {
      first_at[term] = at
    }
  }

  first_at
}

// Returns the tag that takes this one's place, if any does.
pub fn revised_tag(vocabulary: Vocabulary, tag: Tag, fate: Fate) -> Tag? {
  claim (result is none) == (fate is :remove(_, _) | :discard)
  claim if fate is :queue(_) { result == tag }
  claim if fate is :keep(term) {
    uri = vocabulary.terms[term].uri
    result is some(kept) and (kept.uri == uri or (kept == tag and uri_of(tag) == uri))
  }

  match fate {
    :keep(term) => retagged(tag, vocabulary.terms[term])
    :remove(_, _) | :discard => none
    :queue(_) => tag
  }
}

// Whether the file gives this URI two different successors, whatever they are.
spec fn states_split(statements: [Statement], uri: Str) -> Bool {
  any one in statements {
    any other in statements {
      stated_link(one) is some(first)
        and stated_link(other) is some(second)
        and first.relation == :successor
        and first.from == uri
        and second.relation == :successor
        and second.from == uri
        and first.to != second.to
    }
  }
}

// This goes from the file's statements to the fate, so that nothing between them, such as
// which URIs count as terms, can let a split through. Only the curator can.
pub proof fn stated_split_is_queued(
  statements: [Statement],
  roster: Roster,
  vocabulary: Vocabulary,
  rulings: Rulings,
  object: Str,
  tags: [Tag],
  at: Size,
) {
  require vocabulary.terms == skos.read_terms(statements, roster)
  require at < tags.size, uri_of(tags[at]) is some(uri) and states_split(statements, uri)
  claim if decide(vocabulary, rulings, object, tags) returns revisions {
    revisions[at].fate is :queue(_)
      or (rulings.governing(vocabulary, object, tags[at]) is some(ruling)
        and ruling.verdict != :later)
  }

  prove every id in candidates(vocabulary, tags[at]) { meets_split(vocabulary, id) } by {
    // Both links were read, so the split is at the tag's own term.
    prove vocabulary.terms[id].successors.size > 1
    prove vocabulary.successors.leads_to(id, id, 0)
  }
}

proof fn cover_is_under(vocabulary: Vocabulary, cover: TermId, term: TermId, heading: TermId) {
  require vocabulary.sound_broader.reaches(cover, term), vocabulary.broader.reaches(term, heading)
  claim vocabulary.broader.reaches(cover, heading)

  links.reaches_by_more_links(vocabulary.sound_broader, vocabulary.broader, cover, term)
  links.reaches_through(vocabulary.broader, cover, term, heading)
}
