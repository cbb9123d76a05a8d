// All that the queue keeps of an item's objects. Thousands of faults may each affect nearly every
// object, so their whole lists wouldn't fit in memory.

// A spreadsheet's cell can't hold thousands of names. The list of changes has the rest, but only
// if the item blocks their tags.
const examples_per_item = 10

pub type Tally {
  pub readonly count: Size,
  pub readonly first: List<Size>,
  pub readonly objects: ProofOnly<List<Size>>,
}
  claim @count == @objects.size and @first == @objects.first_items(examples_per_item)

pub fn Tally.new(objects: [Size]) -> Tally {
  claim result.objects == objects

  Tally {
    count: objects.size,
    first: objects.first_items(examples_per_item),
    objects: proof_only(objects),
  }
}
