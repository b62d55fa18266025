// Lets other tests be someone without signing in.
pub fn test_caller(name: Str, role: Role) -> Caller { Caller { name, role } }
