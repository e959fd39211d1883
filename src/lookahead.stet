// Judges a way to fill this period by what it leaves for the later ones.
import ./mission { Period }
import ./spans { Span }

// The greater of two is the better. They're compared field by field, so the first matters most.
pub data Merit {
  rest_surely_fits: Bool,    // The later periods can carry the rest, one gap after another.
  rest_fits_in_total: Bool,  // They have the commands and capacity for it between them.
  carried_now: Int,
}

pub Merit is Ordered

// Judges a choice that carries the `chosen` gaps now, and leaves `rest` to the `later` periods.
pub fn Merit.new(chosen: [Span], rest: [Span], later: [Period]) -> Merit {
  usable = later.filter(period => period.commands > 0)
  Merit {
    rest_surely_fits: can_carry_in_order(usable, rest),
    rest_fits_in_total: rest.size <= usable.sum(period => Int(period.commands))
      and spans.total_size(rest) <= usable.sum(period => Int(period.capacity)),
    carried_now: spans.total_size(chosen),
  }
}

// Would the periods carry all of the gaps, if they asked for one after another with no bridges?
fn can_carry_in_order(periods: [Period], gaps: [Span]) -> Bool {
  var sizes = gaps.map(gap => gap.size()).reversed()
  for period in periods {
    var capacity = Int(period.capacity)
    for _ in 0..period.commands {
      size = sizes.pop() else return true
      if size > capacity {
        sizes.push(size - capacity)
        break
      }

      capacity -= size
    }
  }

  sizes.is_empty()
}
