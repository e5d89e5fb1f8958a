// Lets a test tidy a paragraph by itself, with no draft around it.
import ./helpers { strung }
import ./prose { Run }
import ./tidy { tidy }

// In these patterns, "/" divides the runs, and one that begins with "~" was removed.
pub fn tidied(pattern: Str) -> Text {
  runs = pattern.split_text("/").map(text => match text.strip_prefix("~") {
    some(removed) => Run { role: :gap, text: removed }
    none => Run { role: :wording, text }
  })

  tidy(runs).map(run => run.text).join("")
}

const surroundings: List<Text> = [
  "/~Gone/", "/~gone/", "/~gone/", "/", " ", "cod", ",", ". ", ";", ":", "(", ")", " — ", " – ",
  ` "cod"`, ` "/~gone/"`, ` "cod /~gone/"`,
]

// Up to four picks.
pub type Few = List<u8> where it.size <= 4

pub fn pattern_of(picks: Few) -> Text { strung(surroundings, picks) }
