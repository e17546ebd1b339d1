import ./example
import ./fixtures { today }

test "saving a function unchanged changes nothing" {
  original = example.observatory(today).plant
  var saved = copy original
  for function in original.functions { Outline.of(function, original).save_in(edit saved) }
  expect saved == original
}

test "any outline is either saved whole or refused" (outline: Outline) {
  var saved = Plant {}
  outline.save_in(edit saved) catch _ { return }
  expect saved.functions.map(function => function.needs.size) == [outline.needs.size]
}
