// Why a request was rejected. The client gets the case's name and its message.
pub table Rejection | message: Str {
  forbidden         | "that request is for another role"
  past              | "that time has already passed"
  full              | "there are too many notices"
}
