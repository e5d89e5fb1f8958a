// The secretariat's desk: the source, and all that follows from it.
import ./parser
import ./standing

const sample: Str = embed "sample.txt"

pub var source: Text = sample
pub live draft = parser.parse(@source)
pub live standings = standing.standings(@draft)
