// Exact ranges of fractions. Whether a label is covered always comes down to whether some number
// meets a few linear conditions at once, and this answers that with no rounding.

// Any rational number, however fine. Only claims use these.
pub spec data Rational { over: Int, under: Int } where under > 0

// The condition that `slope * t + offset` is more than 0.
pub data Condition { slope: Int, offset: Int }

pub spec fn Condition.holds_at(self, t: Rational) -> Bool {
  @slope * t.over + @offset * t.under > 0
}

data Bound { over: Int, under: Int } where under > 0

fn Bound.is_below(self, other: Bound) -> Bool { @over * other.under < other.over * @under }

// The numbers between two bounds, leaving out the bounds themselves.
pub type Span { low: Bound, high: Bound }

pub spec fn Span.has(self, t: Rational) -> Bool {
  @low.over * t.under < t.over * @low.under and t.over * @high.under < @high.over * t.under
}

pub fn Span.new(low: Int, high: Int) -> Span {
  claim every t: Rational { result.has(t) == (low * t.under < t.over < high * t.under) }

  Span { low: Bound { over: low, under: 1 }, high: Bound { over: high, under: 1 } }
}

pub fn Span.is_empty(self) -> Bool {
  claim result == not any t: Rational { @has(t) }

  // If there's anything between two fractions, their mediant is.
  spec mediant = Rational { over: @low.over + @high.over, under: @low.under + @high.under }
  prove if @low.is_below(@high) { @has(mediant) }
  not @low.is_below(@high)
}

// The part of the span where the condition holds.
pub fn Span.keeping(self, condition: Condition) -> Span {
  claim every t: Rational { result.has(t) == (@has(t) and condition.holds_at(t)) }

  Condition { slope, offset } = condition
  if slope > 0 {
    bound = Bound { over: -offset, under: slope }
    if @low.is_below(bound) { return Span { ..self, low: bound } }
  } else if slope < 0 {
    bound = Bound { over: offset, under: -slope }
    if bound.is_below(@high) { return Span { ..self, high: bound } }
  } else if offset <= 0 {
    return Span(0, 0)
  }

  self
}
