// Which steps along one straight line have been drawn. Step t runs from t to t + 1.

import sorted { SortedMap }

// The steps from `low` up to `high`, but not `high` itself.
pub data Span { low: Int, high: Int } where low < high

// Maps each span's high end to its low end. Spans that meet are merged, so that a long move costs
// no more than a short one, however often its line has been drawn on.
pub type Coverage { spans: SortedMap<Int, Int> }

pub fn Coverage.new() -> Coverage { Coverage { spans: SortedMap.new() } }

// Covers a span, and returns the parts of it that weren't covered before, in ascending order.
pub fn Coverage.cover(edit self, span: Span) -> List<Span> {
  var fresh = List<Span>(), merged = span, at = span.low
  while @first_touching(span) is some(drawn) {
    _ = @spans.remove(drawn.high)
    if at < drawn.low { fresh.push(Span { low: at, high: drawn.low }) }
    at = drawn.high
    merged = Span { low: min(merged.low, drawn.low), high: max(merged.high, drawn.high) }
  }

  if at < span.high { fresh.push(Span { low: at, high: span.high }) }
  _ = @spans.put(merged.high, merged.low)
  fresh
}

// The lowest covered span that overlaps this one, or meets it end to end.
fn Coverage.first_touching(self, span: Span) -> Span? {
  entry = try @spans.iter().at_least(span.low).first()
  if entry.value <= span.high { Span { low: entry.value, high: entry.key } } else { none }
}
