// What's written on a delegation's flag.

pub fn initials_of(code: Str, codes: [Text]) -> Str { code.first_chars(1) }
