// Runs of consecutive packet or block numbers.
import json { Json }

// A frame has 32 bits for its packet's number.
pub const max_packets = 1 << 32

pub type Boundary = Int where 0 <= it <= max_packets

// The numbers from `start` up to `end`, which isn't one of them.
pub data Span { start: Boundary, end: Boundary } where start < end

pub Span is Json

pub fn Span.new(start: Boundary, end: Boundary) -> Span {
  require start < end

  Span { start, end }
}

pub fn Span.size(self) -> Int { @end - @start }

pub fn Span.has(self, number: Int) -> Bool { @start <= number < @end }

pub fn Span.overlaps(self, other: Span) -> Bool { @start < other.end and other.start < @end }

// People read a span by its first and last numbers.
pub Span is Shown {
  fn text(self) -> Text {
    if @size() == 1 { "{@start}" } else { "{@start}-{@end - 1}" }
  }
}

expect "{Span(3, 4)} {Span(3, 10)}" == "3 3-9"

pub spec fn covers(spans: [Span], number: Int) -> Bool {
  any span in spans { span.start <= number < span.end }
}

// The spans are in order, and don't touch.
pub spec fn are_apart(spans: [Span]) -> Bool {
  every later in 0..spans.size {
    every earlier in 0..later { spans[earlier].end < spans[later].start }
  }
}

// Adds a span that starts no earlier than the last one, and joins the two if they touch.
pub fn append(edit sorted: List<Span>, span: Span) {
  proved require are_apart(sorted), every other in sorted { other.start <= span.start }
  claim not sorted.is_empty()
  claim are_apart(sorted) and every other in sorted { other.start <= span.start }
  claim every number: Int {
    covers(sorted, number) == (covers(old sorted, number) or span.has(number))
  }

  if sorted.last() is some(last) and span.start <= last.end {
    sorted[sorted.size - 1] = Span(last.start, max(last.end, span.end))
  } else {
    sorted.push(span)
  }
}

// Returns the same numbers as spans that are in order and don't touch.
pub fn joined(take spans: List<Span>) -> List<Span> {
  claim are_apart(result)
  claim every number: Int { covers(result, number) == covers(old spans, number) }

  spans.sort_by(span => span.start)
  var sorted = List<Span>()
  for span in spans { append(edit sorted, span) }
  sorted
}

expect joined([Span(9, 10), Span(2, 3), Span(0, 5), Span(5, 8)]) == [Span(0, 8), Span(9, 10)]

pub fn total_size(spans: [Span]) -> Int { spans.sum(span => span.size()) }

// Returns those of `sorted` that overlap `span`.
fn overlapping(sorted: [Span], span: Span) -> [Span] {
  proved require are_apart(sorted)
  claim are_apart(result) and every other in result { other.overlaps(span) }
  claim every number in span.start..span.end { covers(result, number) == covers(sorted, number) }

  rest = sorted[sorted.partition_point(other => other.end <= span.start)..]

  // Callers go through all that's found, and it's mostly one or two, so a scan beats a search.
  rest[..(rest.find_where(other => other.start >= span.end) else rest.size)]
}

pub fn Span.overlaps_any(self, sorted: [Span]) -> Bool {
  proved require are_apart(sorted)
  claim result == any other in sorted { other.overlaps(self) }

  sorted.get(sorted.partition_point(other => other.end <= @start)) is some(next)
    and next.start < @end
}

// Returns the parts of this span that are in none of `sorted`.
pub fn Span.without(self, sorted: [Span]) -> List<Span> {
  proved require are_apart(sorted)
  claim every number: Int {
    covers(result, number) == (@has(number) and not covers(sorted, number))
  }

  var parts = List<Span>(), start = @start
  holes = overlapping(sorted, self)
  for at, hole in holes {
    invariant start == if at == 0 { @start } else { holes[at - 1].end }
    invariant every number: Int {
      covers(parts, number) == (@has(number) and number < start and not covers(holes, number))
    }

    if start < hole.start { parts.push(Span(start, hole.start)) }
    start = hole.end
  }

  if start < @end { parts.push(Span(start, @end)) }
  parts
}

expect Span(2, 9).without([Span(0, 3), Span(5, 6), Span(9, 10)]) == [Span(3, 5), Span(6, 9)]

// Returns the parts of `spans` that are in none of `sorted`.
pub fn difference(spans: [Span], sorted: [Span]) -> List<Span> {
  proved require are_apart(sorted)
  claim every number: Int {
    covers(result, number) == (covers(spans, number) and not covers(sorted, number))
  }

  spans.flat_map(span => span.without(sorted))
}

// Returns the parts of `sorted` that are in each of the windows, window by window.
pub fn within(windows: [Span], sorted: [Span]) -> List<Span> {
  proved require are_apart(sorted)
  claim every number: Int {
    covers(result, number) == (covers(windows, number) and covers(sorted, number))
  }

  windows.flat_map(window => window.common_parts(sorted))
}

fn Span.common_parts(self, sorted: [Span]) -> List<Span> {
  proved require are_apart(sorted)
  claim every number: Int {
    covers(result, number) == (@has(number) and covers(sorted, number))
  }

  overlapping(sorted, self).map(other => Span(max(other.start, @start), min(other.end, @end)))
}

expect within([Span(8, 9), Span(2, 6)], [Span(0, 3), Span(5, 9)])
  == [Span(8, 9), Span(2, 3), Span(5, 6)]

pub fn runs(numbers: [Int]) -> List<Span> {
  claim are_apart(result)
  claim every number: Int { covers(result, number) == numbers.has(number) }

  joined(numbers.map(number => Span(number, number + 1)))
}

pub fn runs_text(spans: [Span]) -> Text {
  if spans.is_empty() { return "none" }
  spans.map(span => span.text()).join(",")
}

expect runs_text(runs([7, 1, 2, 3])) == "1-3,7"
