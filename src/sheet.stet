// A notice's sign-up sheet: its choices, and which one each household has picked. It knows nothing
// of who may answer, or when.
must only panic explicitly

import json { Json }
import server/store
import ./rejection { Rejection }
import ./values { is_blank, Label }

pub type Places = Int where 1 <= it <= 500

// A choice with no `places` takes any number of households.
pub data Choice { label: Label, places: Places? }
pub Choice is Json { null_is_none = false }

pub type Choices = List<Choice>
  where 2 <= it.size <= 12 and has_distinct_labels(it), "must be 2 to 12, with different labels"

// What a new notice may have. As with a title, what counts as blank is kept out of the saved type.
pub type NewChoices = Choices where not it.any(choice => is_blank(choice.label)), "aren't allowed"

fn has_distinct_labels(choices: [Choice]) -> Bool {
  Set.of(choices.map(choice => choice.label)).size == choices.size
}

// Choices are numbered from 1.
pub type ChoiceNumber = Int where it >= 1

// Whether that many households could all answer.
pub fn has_places_for(choices: Choices, household_count: Int) -> Bool {
  choices.any(choice => choice.places is none)
    or choices.sum(choice => choice.places else 0) >= household_count
}

// `revision` counts the changes to the answers, so that a watcher can tell when it's behind.
pub type Sheet {
  pub readonly choices: Choices,
  pub readonly answers: Map<Text, ChoiceNumber> = Map(),
  pub readonly revision: Int = 0,
}
  claim every _, number in @answers { number <= @choices.size }
  // No choice has more households than places.
  claim every i in 0..@choices.size {
    if @choices[i].places is some(places) { takers(@answers, i + 1) <= places }
  }

pub Sheet is store.Row

spec fn takers(answers: Map<Text, ChoiceNumber>, number: Int) -> Int {
  answers.values().count(answer => answer == number)
}

// Whether that's a choice which could take another household.
pub spec fn Sheet.has_room(self, number: Int) -> Bool {
  1 <= number <= @choices.size
    and if @choices[number - 1].places is some(places) { takers(@answers, number) < places }
}

pub spec fn Sheet.is_open_to(self, household: Str, number: Int) -> Bool {
  @has_room(number) or (@answers.get(household) is some(own) and own == number)
}

// Whether two sheets agree on the choices, the places left and this household's own answer.
pub spec fn Sheet.looks_like(self, other: Sheet, household: Str) -> Bool {
  identical(@choices, other.choices)
    and @answers.get(household) == other.answers.get(household)
    and every i in 0..@choices.size {
      @choices[i].places is none or takers(@answers, i + 1) == takers(other.answers, i + 1)
    }
}

pub fn Sheet.new(choices: Choices) -> Sheet { Sheet { choices } }

pub fn Sheet.has_choice(self, number: ChoiceNumber) -> Bool { number <= @choices.size }

// Returns none if the choice isn't limited.
pub fn Sheet.places_left(self, number: ChoiceNumber) -> Int? {
  require @has_choice(number)
  claim (result is none) == (@choices[number - 1].places is none)
  claim if result is some(left) {
    @choices[number - 1].places is some(places) and left == places - takers(@answers, number)
  }

  places = try @choices[number - 1].places
  places - @answers.values().count(answer => answer == number)
}

// Gives a household its answer, and frees any place that it had.
pub fn Sheet.record(edit self, household: Str, number: ChoiceNumber) {
  claim succeeds == (old self).is_open_to(household, number)
  claim if succeeds { @answers.get(household) == number } else { identical(self, old self) }
  claim every other: Text {
    other == household or @answers.get(other) == (old @answers).get(other)
  }

  claim identical(@choices, old @choices)

  if not @has_choice(number) { fail Rejection.bad_choice }
  if @answers.get(household) == number { return }
  if @places_left(number) == 0 { fail Rejection.choice_full }

  @answers[household] = number
  @revision += 1
}

// ## Proofs

pub proof fn some_choice_has_room(sheet: Sheet, household_count: Int) {
  require has_places_for(sheet.choices, household_count), sheet.answers.size < household_count
  claim any i in 0..sheet.choices.size { sheet.has_room(i + 1) }

  if every i in 0..sheet.choices.size { not sheet.has_room(i + 1) } {
    full_choices_add_up(sheet, sheet.choices.size)
  }
}

// If the first choices are all full, they hold as many households as they have places.
proof fn full_choices_add_up(sheet: Sheet, count: Int) {
  require 0 <= count <= sheet.choices.size, every i in 0..count { not sheet.has_room(i + 1) }
  claim sheet.choices[..count].sum(choice => choice.places else 0)
    == sheet.answers.values().count(answer => answer <= count)

  if count > 0 { full_choices_add_up(sheet, count - 1) }
}
