// Compares whole updates, from XML to XML, with a slow model that's written from the rules alone.
import ./records { RecordXml }
import ./samples { vocabulary_of }

// Terms 0 to 5 are described. Term 6 is only ever named by a link or a tag.
const missing = 6

type Described = Int where 0 <= it < missing
type Named = Int where 0 <= it <= missing
type Word = mill | tower

type Fact =
  | broader(Described, Named)
  | successor(Described, Named)
  | retired(Described)
  | label(Described, Word)

type Naming = uri(Named) | label(Word)
data Subject { naming: Naming, is_qualified: Bool }

fn short_form(facts: [Fact]) -> Text {
  entries = facts.map(fact => match fact {
    :broader(term, parent) => "{term} ^{parent}"
    :successor(term, next) => "{term} >{next}"
    :retired(term) => "{term} retired"
    :label(term, word) => "{term} nl~{word.name}"
  })

  "0; 1; 2; 3; 4; 5; {entries.join("; ")}"
}

fn records_xml(objects: [List<Subject>]) -> Text {
  var xml = "<records>"
  for subjects in objects {
    xml.add("<record>")
    for subject in subjects {
      xml.add(if subject.is_qualified { "<subject by='JV'" } else { "<subject" })
      xml.add(match subject.naming {
        :uri(term) => " ref='{term}'/>"
        :label(word) => ">{word.name}</subject>"
      })
    }

    xml.add("</record>")
  }

  xml + "</records>"
}

const everything: List<Named> = [0, 1, 2, 3, 4, 5, 6]

fn successors(facts: [Fact], term: Named) -> List<Named> {
  everything.filter(next => term < missing and facts.has(:successor(term, next)))
}

fn is_current(facts: [Fact], term: Named) -> Bool {
  term < missing and not facts.has(:retired(term)) and successors(facts, term).is_empty()
}

fn replacement(facts: [Fact], start: Named) -> Named? {
  var term = start
  for _ in everything {
    if is_current(facts, term) { return term }
    [next] = successors(facts, term) else return none
    term = next
  }

  none
}

fn model_term(facts: [Fact], naming: Naming) -> Named? {
  starts = everything.filter(term => match naming {
    :uri(named) => term == named
    :label(word) => term < missing and facts.has(:label(term, word))
  })

  end = replacement(facts, try starts.first())
  if starts.all(start => replacement(facts, start) == end) { end } else { none }
}

// Returns what's one or more links above `start`, if only the allowed terms are stepped on.
fn above(facts: [Fact], start: Named, allowed: [Named]) -> Set<Named> {
  var found = Set<Named>()
  for _ in everything {
    for fact in facts {
      :broader(term, parent) = fact else continue
      if (term == start or found.has(term)) and allowed.has(term) and allowed.has(parent) {
        found.add(parent)
      }
    }
  }

  found
}

fn model_tags(facts: [Fact], subjects: [Subject]) -> List<Tag> {
  sound = everything.filter(term => {
    is_current(facts, term) and not above(facts, term, everything).has(term)
  })

  var tags = List<Tag>()
  for at, subject in subjects {
    var tag = match subject.naming {
      :uri(term) => Tag { uri: "{term}", is_qualified: subject.is_qualified }
      :label(word) => Tag { label: word.name, is_qualified: subject.is_qualified }
    }

    var is_redundant = false
    if model_term(facts, subject.naming) is some(term) {
      tag.uri = "{term}"
      for other_at, other in subjects {
        if subject.is_qualified or other.is_qualified { continue }
        other_term = model_term(facts, other.naming) else continue
        if other_term == term and other_at < at { is_redundant = true }
        if above(facts, other_term, sound).has(term) { is_redundant = true }
      }
    }

    if not is_redundant { tags.push(tag) }
  }

  tags
}

fn check_against_model(facts: [Fact], objects: [List<Subject>]) {
  vocabulary = vocabulary_of(short_form(facts))
  xml = records_xml(objects)
  plan = Update(vocabulary, RecordXml.read(xml))
  revised = RecordXml.read(plan.revised_xml(vocabulary, xml))
  expect revised.map(it => it.tags) == objects.map(subjects => model_tags(facts, subjects))

  // Each tag that the model can't settle is in the queue, under its object.
  for object, subjects in objects {
    for at, subject in subjects {
      if model_term(facts, subject.naming) is not none { continue }
      expect plan.decisions[object][at] is :queue(problem)
        and plan.queue.count(item => item.problem == problem and item.objects.has(object)) == 1
    }
  }

  // Every problem can be put into words, and a second update has nothing left to do.
  expect plan.queue_csv(vocabulary).lines().size == plan.queue.size + 1
  expect Update(vocabulary, revised)
    .summary(vocabulary)
    .contains(" 0 linked, 0 replaced, 0 removed")
}

test "an update matches the model" (facts: List<Fact>, objects: List<List<Subject>>) {
  check_against_model(facts, objects)
}

// Many facts of every kind soon retire or loop most terms, so this has just a few broader links.
test "removals match the model" (links: [(Described, Named); 7], objects: List<List<Named>>) {
  check_against_model(
    links.map(((term, parent)) => Fact.broader(term, parent)),
    objects.map(row => row.map(term => Subject { naming: :uri(term), is_qualified: false })),
  )
}
