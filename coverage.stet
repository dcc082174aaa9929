// Which steps along one straight line have been drawn. Step t runs from t to t + 1.

import sorted { SortedMap }

// The steps from `low` up to `high`, but not `high` itself.
pub data Span { low: Int, high: Int } where low < high

pub spec fn Span.has(self, step: Int) -> Bool { @low <= step < @high }

pub spec fn any_has(spans: [Span], step: Int) -> Bool {
  any span in spans { span.has(step) }
}

// Maps each span's high end to its low end. Spans that meet are merged, so that a long move costs
// no more than a short one, however often its line has been drawn on.
pub type Coverage { spans: SortedMap<Int, Int> }
  claim @spans.is_valid() and are_apart(@spans)

spec fn are_apart(spans: SortedMap<Int, Int>) -> Bool {
  every a in spans.entries() {
    a.value < a.key and every b in spans.entries() {
      if a.key < b.key { a.key < b.value }
    }
  }
}

spec fn covers(spans: SortedMap<Int, Int>, step: Int) -> Bool {
  any entry in spans.entries() { entry.value <= step < entry.key }
}

pub spec fn Coverage.has(self, step: Int) -> Bool { covers(@spans, step) }

pub fn Coverage.new() -> Coverage {
  claim every step: Int { not result.has(step) }

  Coverage { spans: SortedMap.new() }
}

// Spans that meet are merged, so a single one has to hold all of it.
pub fn Coverage.has_all(self, span: Span) -> Bool {
  claim every step: Int {
    if result and span.has(step) { @has(step) }
  }

  first_touching(@spans, span) is some(drawn) and drawn.low <= span.low and span.high <= drawn.high
}

// Whether any step of the span is covered. Meeting it end to end isn't enough.
pub fn Coverage.has_any(self, span: Span) -> Bool {
  @spans.iter().at_least(span.low + 1).first() is some(entry) and entry.value < span.high
}

// Covers a span, and returns the parts of it that weren't covered before, in ascending order.
pub fn Coverage.cover(edit self, span: Span) -> List<Span> {
  claim every step: Int {
    any_has(result, step) == (span.has(step) and not (old self).has(step))
  }

  claim every step: Int { @has(step) == (span.has(step) or (old self).has(step)) }

  var fresh = List<Span>(), merged = span, at = span.low
  while first_touching(@spans, span) is some(drawn) {
    decreases @spans.size
    invariant merged.low <= span.low <= at and merged.high == max(span.high, at)
    invariant every entry in @spans.entries() {
      if entry.key < span.low {
        entry.key < merged.low
      } else {
        at < entry.value or (at == span.low and merged == span)
      }
    }

    invariant every step: Int {
      (covers(@spans, step) or merged.has(step)) == (span.has(step) or (old self).has(step))
    }

    invariant every step: Int {
      if step >= at { covers(@spans, step) == (old self).has(step) }
    }

    invariant every step: Int {
      any_has(fresh, step) == (step < at and span.has(step) and not (old self).has(step))
    }

    _ = @spans.remove(drawn.high)
    if at < drawn.low { fresh.push(Span { low: at, high: drawn.low }) }
    at = drawn.high
    merged = Span { low: min(merged.low, drawn.low), high: max(merged.high, drawn.high) }
  }

  if at < span.high { fresh.push(Span { low: at, high: span.high }) }
  _ = @spans.put(merged.high, merged.low)
  fresh
}

// The lowest covered span that overlaps this one, or meets it end to end.
fn first_touching(spans: SortedMap<Int, Int>, span: Span) -> Span? {
  proved require spans.is_valid() and are_apart(spans)
  claim if result is some(found) {
    found.low <= span.high
      and span.low <= found.high
      and any entry in spans.entries() { entry.key == found.high and entry.value == found.low }
  }

  claim every entry in spans.entries() {
    entry.key < span.low
      or if result is some(found) { found.high <= entry.key } else { span.high < entry.value }
  }

  entry = try spans.iter().at_least(span.low).first()
  if entry.value <= span.high { Span { low: entry.value, high: entry.key } } else { none }
}
