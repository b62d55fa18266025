// Why a request was rejected. The client gets the case's name and its message.
pub table Rejection | message: Str {
  forbidden         | "that request is for another role"
  past              | "that time has already passed"
  full              | "there are too many notices"
  missing           | "there's no such notice"
  unknown_household | "one of those households has no tablet"
  not_listed        | "the notice isn't for that household"
  not_offered       | "the notice hasn't reached that household yet"
  already_confirmed | "that household has already confirmed the notice"
  already_excused   | "that household has been excused"
  not_confirmed     | "that household has yet to confirm the notice"
  not_excused       | "that household hasn't been excused"
  bad_choice        | "the notice has no such choice, or needs one"
  choice_full       | "that choice has no places left"
}
