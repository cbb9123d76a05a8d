import ./audit
import ./records { Tag }
import ./revision
import ./rulings { Rulings }
import ./samples { vocabulary_of }

// Each object is the URIs of its tags, with spaces between them.
fn items_for(short_form: Str, objects: [Str]) -> List<(Problem, List<Size>)> {
  vocabulary = vocabulary_of(short_form)
  revisions_by_object = objects.map(
    uris => revision.decide(vocabulary, Rulings.empty(), "A", uris.words().map(uri => Tag { uri }))
  )
  queue_of(vocabulary, audit.find_problems(vocabulary), revisions_by_object)
    .map(it => (it.problem, it.tally.first))
}

fn link_items(short_form: Str, objects: [Str]) -> List<(Problem, List<Size>)> {
  items_for(short_form, objects).filter(((problem, _)) => problem is not :missing_label(_, _))
}

test "the queue counts objects and not tags" {
  expect link_items("a retired; b retired", ["a a a", "b", "b"])
    == [(:no_successor(1), [1, 2]), (:no_successor(0), [0])]
}

test "tags that lead to the same split are one item, and an unused split is none" {
  expect link_items("split >a >b; older >split; unused >a >b; a; b", ["older", "a", "split older"])
    == [(:split(0), [0, 2])]
}

test "a loop of replacements is one item, even if no object has it" {
  expect link_items("a >b; b >a", ["b", "a"]) == [(:successor_loop(0), [0, 1])]
  expect link_items("a >b; b >a", []) == [(:successor_loop(0), [])]
}

test "a bad link affects the objects below it" {
  expect link_items("a ^b; b ^a ^top; low ^b ^gone; top", ["low", "top", "a b"])
    == [(:broader_loop(0), [0, 2]), (:missing_broader(2, 4), [0])]
}

test "a bad label affects the objects that have its term once they're revised" {
  expect items_for("a nl=x; low ^a nl=y en=y; old >a", ["low a", "old"])
    == [(:missing_label(0, :english), [1])]
}

test "in a tie, blocked tags come first, in the order that they're met" {
  expect link_items("a ^a", ["a", "z", "y"]).map(it => it.0)
    == [:unknown_uri("z"), :unknown_uri("y"), :broader_loop(0)]
}
