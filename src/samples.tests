// Helpers that the tests of several modules share.
import ./spans { Span }

pub fn minutes(start: Int, end: Int) -> Span { Span { start, end } }
