// A notice's sign-up sheet: its choices, and which one each household has picked. It knows nothing
// of who may answer, or when.
must only panic explicitly

import json { Json }
import server/store
import ./rejection { Rejection }
import ./values { is_blank, Label }

pub type Places = Int where 1 <= it <= 500

// A choice with no `places` takes any number of households.
pub data Choice { label: Label, places: Places? }
pub Choice is Json { null_is_none = false }

pub type Choices = List<Choice>
  where 2 <= it.size <= 12 and has_distinct_labels(it), "must be 2 to 12, with different labels"

// What a new notice may have. As with a title, what counts as blank is kept out of the saved type.
pub type NewChoices = Choices where not it.any(choice => is_blank(choice.label)), "aren't allowed"

fn has_distinct_labels(choices: [Choice]) -> Bool {
  Set.of(choices.map(choice => choice.label)).size == choices.size
}

// Choices are numbered from 1.
pub type ChoiceNumber = Int where it >= 1

// Whether that many households could all answer.
pub fn has_places_for(choices: Choices, household_count: Int) -> Bool {
  choices.any(choice => choice.places is none)
    or choices.sum(choice => choice.places else 0) >= household_count
}

// `revision` counts the changes to the answers, so that a watcher can tell when it's behind.
pub type Sheet {
  pub readonly choices: Choices,
  pub readonly answers: Map<Text, ChoiceNumber> = Map(),
  pub readonly revision: Int = 0,
}

pub Sheet is store.Row

pub fn Sheet.new(choices: Choices) -> Sheet { Sheet { choices } }

pub fn Sheet.has_choice(self, number: ChoiceNumber) -> Bool { number <= @choices.size }

// Returns none if the choice isn't limited.
pub fn Sheet.places_left(self, number: ChoiceNumber) -> Int? {
  require @has_choice(number)

  places = try @choices[number - 1].places
  places - @answers.count((_, answer) => answer == number)
}

// Gives a household its answer, and frees any place that it had.
pub fn Sheet.record(edit self, household: Str, number: ChoiceNumber) {
  if not @has_choice(number) { fail Rejection.bad_choice }
  if @answers.get(household) == number { return }
  if @places_left(number) == 0 { fail Rejection.choice_full }

  @answers[household] = number
  @revision += 1
}
