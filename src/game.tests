// Types each line, and returns the answer to the last.
fn Game.play(edit self, lines: [Str]) -> Text {
  var answer = ""
  for line in lines { answer = @answer(line) }
  answer
}

fn bottleneck(screen: Str) -> Text {
  line = screen.lines().first_where(line => line.contains("<- the bottleneck")) else return ""
  line.trim().cut_text("  ").0
}

test "the menu decides what the bottleneck will be" {
  var game = Game.new()
  expect bottleneck(game.answer("menu steak mussels ravioli")) == "front burner"
  expect bottleneck(game.answer("menu stew chowder risotto")) == "back burner"
  expect bottleneck(game.answer("menu pie bream souffle")) == "oven shelf"
}

test "prep is totaled, or refused with the reason" {
  var game = Game.new()
  expect game.answer("prep auto") == "Write a menu first.\n"
  expect game.play(["menu steak", "prep beef 5"])
    == "Prep takes 25 of 300 minutes, and costs $45.\nYou can't cook steak yet.\n"
  expect game.answer("prep potatoes 200") == "There's only time for 132 portions.\n"
  expect game.answer("prep dough 2") == "Nothing on the menu uses dough.\n"
}
