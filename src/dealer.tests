test "a seed repeats its case, and another seed gives another" {
  expect deal(:normal, 1).solution() == deal(:normal, 1).solution()
  expect deal(:normal, 1).solution() != deal(:normal, 2).solution()
}

test "no number is a suspect twice, and hints beat buying a prime" {
  dealt = deal(each(Level.easy, Level.normal), u64(each(0..25)))
  suspects = dealt.notebook.suspects
  expect Set.of(suspects.map(suspect => suspect.number)).size == suspects.size
  expect game.names_price < par(dealt) < 12
}
