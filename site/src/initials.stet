// What's written on a delegation's flag.

// As much of `code` as tells it from the other codes. That's all of it, if it begins one of them.
pub fn initials_of(code: Str, codes: [Text]) -> Str {
  shared = codes.filter(other => other != code).map(other => code.common_prefix(other).char_count())
  code.first_chars((shared.max() else 0) + 1)
}
