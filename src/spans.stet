// Runs of consecutive packet or block numbers.

// A frame has 32 bits for its packet's number.
pub const max_packets = 1 << 32

pub type Boundary = Int where 0 <= it <= max_packets

// The numbers from `start` up to `end`, which isn't one of them.
pub data Span { start: Boundary, end: Boundary } where start < end

pub fn Span.new(start: Boundary, end: Boundary) -> Span {
  require start < end

  Span { start, end }
}

pub fn Span.size(self) -> Int { @end - @start }

pub fn Span.has(self, number: Int) -> Bool { @start <= number < @end }

// People read a span by its first and last numbers.
pub Span is Shown {
  fn text(self) -> Text {
    if @size() == 1 { "{@start}" } else { "{@start}-{@end - 1}" }
  }
}

expect "{Span(3, 4)} {Span(3, 10)}" == "3 3-9"

// Adds a span that starts no earlier than the last one, and joins the two if they touch.
pub fn append(edit sorted: List<Span>, span: Span) {
  claim not sorted.is_empty()

  if sorted.last() is some(last) and span.start <= last.end {
    sorted[sorted.size - 1] = Span(last.start, max(last.end, span.end))
  } else {
    sorted.push(span)
  }
}
