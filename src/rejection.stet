pub const max_notices = 2_000
pub const max_open_notices = 50

// Why a request was rejected. The client gets its code and its message.
pub table Rejection | code: Str           | message: Str {
  forbidden         | "forbidden"         | "that request is for another role"
  past              | "past"              | "that time has already passed"
  too_many_open     | "full"              | "there are {max_open_notices} incomplete notices"
  too_many_kept     | "full"              | "there are {max_notices} notices in all"
  too_many_of_both  | "full"              | "there are {max_open_notices} incomplete notices, and {max_notices} in all"
  missing           | "missing"           | "there's no such notice"
  unknown_household | "unknown_household" | "one of those households has no tablet"
  not_listed        | "not_listed"        | "the notice isn't for that household"
  not_offered       | "not_offered"       | "the notice hasn't reached that household yet"
  already_confirmed | "already_confirmed" | "that household has already confirmed the notice"
  already_excused   | "already_excused"   | "that household has been excused"
  not_confirmed     | "not_confirmed"     | "that household has yet to confirm the notice"
  not_excused       | "not_excused"       | "that household hasn't been excused"
  bad_choice        | "bad_choice"        | "the notice has no such choice, or needs one"
  choice_full       | "choice_full"       | "that choice has no places left"
}
