test "two steps can be taken as one" (hash: u64, first: Step, second: Step) {
  expect first.then(second).apply(hash) == second.apply(first.apply(hash))
}

test "a table gives a piece's own step, or else says that it can't tell" {
  pieces = List.filled_by(2_000, n => mix(1, u64(n)) | 1)
  table = StepTable.of(pieces[..1_000].map(piece => Shortcut { piece, step: Step.of_word(piece) }))
  answers = pieces.map(piece => table.get(piece, Step {}))
  for index, answer in answers {
    expect answer is none
      or answer == if index < 1_000 { Step.of_word(pieces[index]) } else { Step {} }
  }

  expect 0 < answers.count(answer => answer is none) < 200
}
