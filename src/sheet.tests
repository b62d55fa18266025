fn choices_of(limits: [Places?]) -> Choices {
  List.filled_by(limits.size, i => Choice { label: "{i}", places: limits[i] })
}

test "places go to the first who ask, and a choice with no limit takes everyone" {
  var sheet = Sheet(choices_of([2, none]))
  sheet.record("a", 1)
  expect sheet.places_left(1) == 1
  sheet.record("b", 1)
  expect sheet.record("c", 1) fails :choice_full
  expect sheet.record("c", 3) fails :bad_choice
  expect sheet.answers.size == 2

  for i in 0..600 { sheet.record("{i}", 2) }
  expect sheet.places_left(1) == 0 and sheet.places_left(2) is none
}

test "a changed answer frees its place, and a refused or repeated one changes nothing" {
  var sheet = Sheet(choices_of([1, 1, 1]))
  sheet.record("a", 1)
  sheet.record("b", 2)

  before = copy sheet
  expect sheet.record("a", 2) fails :choice_full
  sheet.record("a", 1)
  expect sheet == before

  sheet.record("a", 3)
  expect sheet.places_left(1) == 1 and sheet.revision > before.revision
}

test "there have to be places for everyone, unless a choice has no limit" {
  expect has_places_for(choices_of([1, 3]), 4) and not has_places_for(choices_of([1, 3]), 5)
  expect has_places_for(choices_of([1, none]), 500)
}

test "a sheet has 2 to 12 choices" {
  size = each(0..=13)
  choices = List.filled_by(size, i => Choice { label: "{i}", places: none })
  expect (Choices.of(choices) is not none) == (2 <= size <= 12)
}

test "no two labels are the same, whatever their places" {
  (first, second) = (Choice { label: "a", places: 1 }, Choice { label: "b", places: 1 })
  expect Choices.of([first, second, Choice { ..first, places: 2 }]) is none
}
