import ./samples { sample_game }
import ./window { center }

test "each test is answered truly, and paid for once" {
  var game = sample_game()
  expect game.buy(:factor(5)) == 61 and game.bill == 1
  expect game.buy(:factor(5)) == 61 and game.bill == 1
  expect game.buy(:difference(0, center)) == -548 and game.bill == 4
  expect game.buy(:difference(center, 0)) == 548 and game.bill == 4
  expect game.buy(:factor(7)) == 5003 and game.bill == 16
  expect game.notebook.entries.size == 3
}

test "a wrong guess is paid for once, and the right one is free" {
  var game = sample_game()
  expect not game.guess(5003) and game.bill == 3
  expect not game.guess(5003) and game.bill == 3
  expect game.guess(5002) and game.bill == 3
}

test "a hint is paid for once, and costs nothing when there's none to give" {
  var game = sample_game()
  first = game.hint()
  expect first is not none and game.hint() == first and game.bill == 1
  _ = game.buy(:factor(7))
  expect game.hint() is none and game.bill == 13
}

test "names are sold only when few are left, and only once" {
  var game = sample_game()
  expect not game.buy_names() and game.bill == 0
  _ = game.buy(:difference(0, center))
  expect game.buy_names() and game.buy_names() and game.bill == 7
}

test "guessing is cheaper only if the names are for sale, and it beats the test's price" {
  var game = sample_game()
  expect game.cheaper_guessing(:factor(7)) is none
  _ = game.buy(:difference(0, center))
  expect game.cheaper_guessing(:factor(7)) == 4
  expect game.cheaper_guessing(:difference(1, center)) is none
  _ = game.buy_names()
  expect game.cheaper_guessing(:difference(1, center)) == 0
  expect game.cheaper_guessing(:factor(0)) is none  // It's free, and a tie isn't cheaper.
}

test "there's no case outside the level, or without a prime" {
  expect Game.at(:easy, Position { number: 10_001, facing: :north }) is none
  expect Game.at(:easy, Position { number: 5002, facing: :east }) is none
  expect Game.at(:easy, Position { number: 1016, facing: :north }) is none
}
