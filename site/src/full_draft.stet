// Lays the draft out with all its brackets, alternatives and tags.
import ./draft { Draft }
import ./galley { Galley }
import ./prose { Paragraph, Run }
import ./reading { decide }
import ./standing { has_lost }

pub fn full_draft(draft: Draft) -> List<Paragraph> {
  decided = decide(draft, :everyone)
  var galley = Galley()
  for token in draft.tokens {
    if token.kind is :open(_) | :bar(_) and token.breaks_line() { galley.end_paragraph() }
    if token.kind == :heading and galley.has_body_text() { galley.end_paragraph() }
    match token.kind {
      :open(bracket) => galley.add(Run { role: :open, text: "[", bracket })
      :bar(bracket) => galley.add(Run { role: :bar, text: " | ", bracket })
      :close(bracket) => galley.add(Run { role: :close, text: "]", bracket })
      :tag(branch) => galley.add(Run { role: :tag(branch), text: "", bracket: branch.bracket })
      else => {
        is_struck =
          draft.problems.is_empty() and token.within.any(it => has_lost(draft, decided, it))
        galley.add_text(token, draft, is_struck: is_struck)
      }
    }
  }

  galley.finish()
}
