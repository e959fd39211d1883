const sample: List<Entry> = [
  Entry { time: 5, event: :answered([Span(0, 4), Span(7, 8)]) },
  Entry { time: 9, event: :period_ended([Span(1, 2)]) },
  Entry { time: 9, event: :run_ended },
]

fn written(entries: [Entry]) -> List<u8> { text_of(entries).into_bytes() }

test "entries read back" (entries: List<Entry>) { expect parse(written(entries)) == entries }

test "a torn last line is left out" {
  whole = written(sample)
  for size in written(sample[..2]).size..whole.size - 1 {
    expect parse(whole[..size]) == sample[..2]
    expect parse(whole[..size] + [0] + whole[size + 1..]) == sample[..2]
  }
}

test "damage to an earlier line isn't taken for the journal's end" {
  for at in 0..sample[0].line(0).size {
    var source = written(sample)
    source[at] ^= 1
    expect parse(source) fails Damaged {}
  }
}

test "damage that starts before the last line is refused, however far it goes" {
  whole = written(sample)
  last_line = written(sample[..2]).size
  start = each(0..last_line)
  for end in start + 1..=whole.size {
    var source = copy whole
    for edit byte in source[start..end] {
      if byte != '\n' or end <= last_line { byte = 0 }
    }

    if source[..last_line] != whole[..last_line] { expect parse(source) fails Damaged {} }
  }
}

test "an intact line that can't be understood isn't taken for a torn one" {
  expect parse("{checksum("0 []")} 0 []\n") fails Damaged {}
}

test "lines can't be dropped, repeated or moved" {
  order: List<Int> = each([1, 2], [0, 2], [0, 0, 1], [1, 0], [0, 1, 2, 2])
  text = text_of(sample)
  expect parse(order.map(at => "{text.lines()[at]}\n").join("")) fails Damaged {}
}
