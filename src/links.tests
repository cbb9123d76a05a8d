type Node = Int where 0 <= it < 6

test "a ring is one walk, and what only leads into it isn't on it" {
  links = Links([[1], [2], [3], [1, 4], []])
  expect links.loop_starts() == [1] and links.loop_walks(2) == [[1, 2, 3, 1]]
  expect not links.is_on_loop(0) and not links.is_on_loop(4)
}

test "a term that links to itself is a loop, and a diamond isn't" {
  expect Links([[0]]).loop_walks(0) == [[0, 0]]
  expect Links([[1, 2], [3], [3], []]).loop_starts().is_empty()
}

test "a long ring is shown in full" {
  links = Links(List.filled_by(20_000, id => [(id + 1) % 20_000]))
  expect links.loop_walks(0).map(walk => walk.size) == [20_001]
}

test "the walks take exactly the links that are part of a loop" (pairs: List<(Node, Node)>) {
  var targets = List.filled(6, List<TermId>()), leads = [[false; 6]; 6]
  for (from, to) in pairs {
    targets[from].push_unique(to)
    leads[from][to] = true
  }

  for via in 0..6 {
    for from in 0..6 {
      for to in 0..6 {
        if leads[from][via] and leads[via][to] { leads[from][to] = true }
      }
    }
  }

  links = Links(targets)
  var walked = List<(Int, Int)>(), expected = List<(Int, Int)>()
  for walk in links.loop_starts().flat_map(start => links.loop_walks(start)) {
    for at in 1..walk.size { walked.push((walk[at - 1], walk[at])) }
  }

  for from, row in targets {
    expect links.is_on_loop(from) == leads[from][from]
    for to in row {
      if leads[to][from] { expected.push((from, to)) }
    }
  }

  expect walked.sorted() == expected.sorted()
}
