part of summary

// A window's parts give the figures that the whole log gains from `from` to `to`.
pub proof fn window_is_enough(log: [Entry], from: Int, to: Int) {
  require 0 <= from <= to <= log.size

  spec driven = log[max(from - 1, 0)..to]
  spec last_full = log[..from].find_last_where(entry => entry.kind is :full_fill) else 0
  spec fueled = log[last_full..to]
  claim every region: Code? {
    legs.driven_in(region, driven, driven.size)
      == legs.driven_in(region, log, to) - legs.driven_in(region, log, from)
  } by {
    miles_in_part(region, log, max(from - 1, 0), to, to)
  }

  claim fuel.consumption(fueled) == fuel.consumption(log[..to]) - fuel.consumption(log[..from])
  claim every region: Code? {
    every bound: fuel.Bound {
      fuel.burned_in(bound, region, fueled, fueled.size)
        == fuel.burned_in(bound, region, log, to) - fuel.burned_in(bound, region, log, from)
    }
  } by {
    fuel_in_part(bound, region, log, from, to, to)
  }
}

proof fn miles_in_part(region: Code?, log: [Entry], start: Int, stop: Int, end: Int) {
  require 0 <= start <= end <= stop <= log.size
  claim if start < end {
    legs.driven_in(region, log[start..stop], end - start)
      == legs.driven_in(region, log, end) - legs.driven_in(region, log, start + 1)
  }

  if end > start { miles_in_part(region, log, start, stop, end - 1) }
}

proof fn fuel_in_part(
  bound: fuel.Bound,
  region: Code?,
  log: [Entry],
  from: Int,
  stop: Int,
  end: Int,
) {
  require 0 <= from <= stop <= log.size

  spec start = log[..from].find_last_where(entry => entry.kind is :full_fill) else 0

  require start <= end <= stop

  claim if start < end {
    fuel.burned_in(bound, region, log[start..stop], end - start)
      == fuel.burned_in(bound, region, log, end) - fuel.burned_in(bound, region, log, start + 1)
  }

  claim if start < end <= from {
    fuel.burned_in(bound, region, log, end) == fuel.burned_in(bound, region, log, start + 1)
  }

  if end > start { fuel_in_part(bound, region, log, from, stop, end - 1) }
}
