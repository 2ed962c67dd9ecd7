// Compares a year's reports with a slow model, which is written from the spec and NOTES.md.
import time { Date }
import ./logbook { Kind }
import ./samples { borders, in_utc, truck }

table Place | code: Str {
  texas     | "TX"
  oklahoma  | "OK"
  kansas    | "KS"
}

type Days = Int where 0 <= it <= 60
type Minutes = Int where 0 <= it <= 600
type Tenths = Int where 0 <= it <= 9000
type Typo = Int where 0 <= it <= 100_000
type Thousandths = Int where 1 <= it <= 250_000

// Without `strays_to`, the truck is still where its last entry left it.
data Step {
  kind: Kind,
  days: Days,
  minutes: Minutes,
  tenths: Tenths,
  typo: Typo?,  // More tenths, which may be too many for the time.
  thousandths: Thousandths,
  strays_to: Place?,
  crosses_to: Place,
}

fn log_of(steps: [Step]) -> List<Entry> {
  var log = List<Entry>(), at = Date { year: 2025, month: 12, day: 1 }.start_of_day()
  var tenths = 0, place = Place.texas
  for step in steps {
    at += 24h * step.days + 1m * step.minutes
    tenths += step.tenths + (step.typo else 0)
    place = step.strays_to else place
    if step.kind is :border and step.crosses_to == place { continue }

    var entry = Entry { ..samples.seen(step.kind, Miles.units(tenths), Text(place.code)), at }
    if step.kind.is_purchase { entry.gallons = Gallons.units(step.thousandths) }
    if step.kind is :border {
      place = step.crosses_to
      entry.to_region = Text(place.code)
    }

    log.push(entry)
  }

  logbook.follow_trips(log)
}

// Each map is by region, with "?" for what's unexplained.
data Model {
  miles: Map<Text, Miles> = Map(),
  burned: Map<Text, F64> = Map(),
  bought: Map<Text, Gallons> = Map(),
  reefer: Map<Text, Gallons> = Map(),
  unmeasured: Miles = 0,
}

fn is_in(entry: Entry, quarter: Quarter) -> Bool {
  day = time.date(entry.at)
  day.year == quarter.year and (day.month + 2) / 3 == quarter.number
}

fn model_of(log: [Entry], quarter: Quarter) -> Model {
  var model = Model {}
  for at, entry in log {
    if is_in(entry, quarter) and entry.gallons is some(gallons) {
      edit tank = if entry.kind is :reefer_fill { model.reefer } else { model.bought }
      tank.get_or_insert(entry.region, 0) += gallons
    }

    previous = log.get(at - 1) else continue
    mark = log[..at].last_where(each => each.kind is :trip_start | :border | :trip_end)
    is_on_trip = mark?.kind != some(:trip_end) and entry.kind != :trip_start
    miles = entry.odometer - previous.odometer
    is_known =
      (is_on_trip or miles == 0) and (previous.to_region else previous.region) == entry.region
    minutes = (entry.at - previous.at).seconds() / 60
    is_too_long = (miles - 1500) * 60 > Miles(100 * minutes)
    place = if is_known and not is_too_long { Text(entry.region) } else { "?" }

    var is_measured = false
    if log[..at].find_last_where(each => each.kind is :full_fill) is some(opening)
        and log[at..].find_where(each => each.kind is :full_fill) is some(ahead)
        and is_in(log[at + ahead], quarter) {
      fills = log[opening + 1..at + ahead + 1].filter(each => each.kind != :reefer_fill)
      gallons = F64(fills.filter_map(each => each.gallons).sum())
      distance = log[at + ahead].odometer - log[opening].odometer
      part = if distance > 0 { F64(miles) / F64(distance) } else if ahead == 0 { 1.0 } else { 0.0 }
      model.burned.get_or_insert(place, 0.0) += gallons * part
      is_measured = true
    }

    if is_in(entry, quarter) {
      model.miles.get_or_insert(place, 0) += miles
      if not is_measured { model.unmeasured += miles }
    }
  }

  model
}

test "a fleet's reports agree with the model" (one: List<Step>, other: List<Step>) {
  logs = [log_of(one), log_of(other)]
  for number in 1..=4 {
    quarter = Quarter { year: 2026, number }
    period = in_utc(2026, number)
    found = build(quarter, logs.map(log => review(truck(), log, borders(), period)), Map())
    models = logs.map(log => model_of(log, quarter))

    // A leg's fuel may be off by a thousandth of a gallon.
    rounding = F64(one.size + other.size) * 0.001
    for place in Place.all {
      line = found.regions.first_where(each => each.region == place.code)
      burned = models.sum(model => model.burned.get(place.code) else 0.0)
      expect (F64(line?.burned_gallons else 0) - burned).abs() <= rounding
      expect (line?.burned_gallons else 0) >= 0
      expect (line?.miles else 0) == models.sum(model => model.miles.get(place.code) else 0)
      expect (line?.bought_gallons else 0)
        == models.sum(model => model.bought.get(place.code) else 0)
      expect (line?.reefer_gallons else 0)
        == models.sum(model => model.reefer.get(place.code) else 0)
    }

    expect found.unexplained_miles == models.sum(model => model.miles.get("?") else 0)
    expect found.unexplained_miles == found.missing_legs.sum(leg => leg.miles)
    expect found.unmeasured_miles == models.sum(model => model.unmeasured)
    expect found.regions.sum(line => line.burned_gallons) + found.unexplained_gallons
      == found.trucks.sum(each => each.consumed_gallons)
  }
}

test "over all quarters, every mile, gallon and flag is reported once" (steps: List<Step>) {
  log = log_of(steps)
  last = log.last() else return
  var miles: Miles = 0, burned: Gallons = 0
  for year in 2025..=time.date(last.at).year {
    for number in 1..=4 {
      quarter = Quarter { year, number }
      period = in_utc(year, number)
      found = build(quarter, [review(truck(), log, borders(), period)], Map())
      miles += found.regions.sum(line => line.miles) + found.unexplained_miles
      burned += found.regions.sum(line => line.burned_gallons) + found.unexplained_gallons

      // The tank's room is followed from the last full tank before the quarter.
      full = log.find_last_where(each => each.kind is :full_fill and each.at < period.start)
      flags = tank.implausible_purchases(truck(), log[(full else 0)..])
      expect found.implausible_purchases == flags.filter(flag => is_in(flag.purchase, quarter))
    }
  }

  var consumed: Gallons = 0
  for at, entry in log {
    is_measured = log[..at].any(each => each.kind is :full_fill)
      and log[at..].any(each => each.kind is :full_fill)
    if is_measured and entry.kind != :reefer_fill { consumed += entry.gallons else 0 }
  }

  expect miles == last.odometer - log[0].odometer
  expect burned == consumed
}

test "a quarter's end gives a full tank its headspace again, but only once" {
  top_up = samples.bought(:full_fill, 0, "TX", 10)
  log = ["2025-12-30", "2025-12-31", "2026-01-01", "2026-01-02"].map(day => samples.on(day, top_up))
  found = review(truck(), log, borders(), in_utc(2026, 1))
  expect found.implausible_purchases.map(flag => flag.purchase) == [log[3]]
}

test "no fill or checkpoint explains the miles between two trips" (steps: List<Step>) {
  stops = steps.filter(step => step.kind.is_purchase or step.kind is :checkpoint)
  any_step = steps.first() else return
  (end, start) = (Step { ..any_step, kind: :trip_end }, Step { ..any_step, kind: :trip_start })
  log = log_of([end] + stops + [start])
  for number in 1..=4 {
    found = review(truck(), log, borders(), in_utc(2026, number)).summary
    expect found.miles.regions.all((_, miles) => miles == 0)
  }
}
