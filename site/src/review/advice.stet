// The director's advice on a whole take, which is to line it up.

// `lag` is how late the track is, and is negative for early. `score` is what it would get lined up.
pub data Advice { lag: Int, score: Int }

pub fn Advice.words(self) -> Text {
  "Your track is {@lag.abs()} ms {if @lag > 0 { "late" } else { "early" }}. Lined up, it would score {@score}%."
}

// Whether some hits' drift points the other way from the advice. A clop that's very late is taken
// for an early one at the next footfall, and a player who heeded that would get later still.
pub fn is_misleading(drift: Int, advice: Advice?) -> Bool {
  lag = advice?.lag else return false
  lag > 0 and drift < 0 or lag < 0 and drift > 0
}
