// Runs generated histories on the server and on a plain list of entries. The list's reports come
// from the whole log, so they differ from the server's if it loads too little, or out of order.
import json
import keys { KeyChecks }
import time
import server/row_ids { Id }
import server/scenarios
import ./access { Entries }
import ./calendar { Period }
import ./logbook { Entry, Kind }
import ./quarter { Quarter }
import ./regions { Code }
import ./report { Report }
import ./samples
import ./scenes { add_map, clerk, with_server }
import ./units { Gallons, Miles, TaxRate, Usd }

with scenarios
with Keys, KeyChecks = scenes.fake_keys()

// There are only a few, so that entries often share a moment, and most are at a quarter's edge.
table When    | text: Str                     | miles: Int {
  in_spring   | "2026-05-01T00:00:00Z"        | 0
  before_july | "2026-06-30T23:59:59.999999Z" | 200
  start_of_q3 | "2026-07-01T00:00:00Z"        | 400
  in_summer   | "2026-08-01T00:00:00Z"        | 600
  end_of_q3   | "2026-09-30T23:59:59.999999Z" | 800
  start_of_q4 | "2026-10-01T00:00:00Z"        | 1000
  in_autumn   | "2026-11-01T00:00:00Z"        | 1200
}

fn When.moment(self) -> Moment {
  time.parse(@text) else panic("the table has only valid times")
}

table Place | code: Str | next: Str {
  texas     | "TX"      | "OK"
  oklahoma  | "OK"      | "KS"
  kansas    | "KS"      | "OK"
}

// The last of these passes the next moment's lowest reading, so some entries run backward.
table Further | miles: Int {
  level       | 0
  near        | 50
  far         | 200
  too_far     | 201
}

// Each but UTC takes some of the moments above into another quarter. `summer` is its offset on the
// first days of April, July and October, and `winter` on January's.
table Home | zone: Str         | summer: Str | winter: Str {
  utc      | "UTC"             | "Z"         | "Z"
  chicago  | "America/Chicago" | "-05:00"    | "-06:00"
  berlin   | "Europe/Berlin"   | "+02:00"    | "+01:00"
}

// Quarter 5 is the first of 2027.
fn Home.midnight(self, number: Int) -> Moment {
  text = if number == 5 {
    "2027-01-01T00:00:00{@winter}"
  } else {
    "2026-{(number * 3 - 2).zero_pad(2)}-01T00:00:00{@summer}"
  }

  time.parse(text) else panic("the table has only valid offsets")
}

type Number = Int where 2 <= it <= 4
type Pick = Int where 0 <= it < 8
data Reading { kind: Kind, when: When, further: Further, place: Place, is_large: Bool }

type Picks = List<Pick> where it.size <= 2
type Readings = List<Reading> where it.size <= 3
data Amendment { number: Number, voids: Picks, adds: Readings, rate: (Place, Pick)? }

type Action =
  | submit(Reading)
  | fill_up(When, Further, Place)
  | hand_over(When, Further, Place)
  | void(Pick)
  | set_rates(Number, Pick)
  | close(Number)
  | amend(Amendment)
  | move(Home)

type Actions = List<Action> where it.size <= 24

data Model {
  log: List<Entry> = [],  // In order of arrival, without those that were voided.
  rates: Map<Int, Map<Code, TaxRate>> = Map(),
  closed: Map<Int, Report> = Map(),
  amended: Map<Int, List<Report>> = Map(),
  home: Home = :utc,
  fixed_starts: Map<Int, Moment> = Map(),  // A close fixes its quarter's, and the next one's.
}

fn in_2026(number: Int) -> Quarter { Quarter { year: 2026, number } }

fn Model.start(self, number: Int) -> Moment {
  @fixed_starts.get(number) else @home.midnight(number)
}

fn Model.is_in(self, number: Int, at: Moment) -> Bool { @start(number) <= at < @start(number + 1) }

fn Model.is_frozen(self, at: Moment) -> Bool { @closed.any((number, _) => at < @start(number + 1)) }

// Ties go by arrival, except that a start comes just after the last end that it's tied with.
fn Model.in_reading_order(self) -> List<Entry> {
  var keyed = List<((Moment, Miles, Int, Int), Entry)>()
  for arrival, entry in @log {
    last_end = @log.find_last_where(other => {
      other.kind is :trip_end and other.at == entry.at and other.odometer == entry.odometer
    })

    (place, behind) = if entry.kind is :trip_start and last_end is some(end) and end > arrival {
      (end, 1)
    } else {
      (arrival, 0)
    }

    keyed.push(((entry.at, entry.odometer, place, behind), entry))
  }

  keyed.sorted_by(each => each.0).map(each => each.1)
}

fn Model.report(self, number: Int) -> Report {
  if @closed.get(number) is some(filed) { filed } else { @draft(number) }
}

fn Model.draft(self, number: Int) -> Report {
  log = logbook.follow_trips(@in_reading_order())
  period = Period { quarter: in_2026(number), start: @start(number), end: @start(number + 1) }
  review = report.review(samples.truck(), log, samples.borders(), period)
  report.build(in_2026(number), [review], @rates.get(number) else Map())
}

// Returns the entry, and the body that sends it.
fn entry_of(reading: Reading) -> (Entry, Text) {
  miles = Miles(reading.when.miles + reading.further.miles)
  var new = samples.seen(reading.kind, miles, Text(reading.place.code))
  new.at = reading.when.moment()
  var more = ""
  if reading.kind.is_purchase {
    gallons: Gallons = if reading.is_large { 120 } else { 30 }
    new.gallons = gallons
    more = ",\"gallons\":{gallons}"
  } else if reading.kind is :border {
    new.to_region = Text(reading.place.next)
    more = ",\"to_region\":\"{reading.place.next}\""
  }

  body = scenes.reading(new.kind.name, reading.when.text, "{miles}", new.region, more)
  (new, body)
}

fn Model.clash(self, new: Entry) -> Text? {
  runs_backward = @log.any(other => {
    (other.at < new.at and other.odometer > new.odometer)
      or (other.at > new.at and other.odometer < new.odometer)
  })

  // A receipt is the same one, whatever kind of fill it's sent as.
  is_repeat = @log.any(other => {
    Entry { ..other, id: new.id, kind: new.kind } == new
      and (other.kind == new.kind or new.kind.is_purchase)
  })

  if runs_backward { "odometer_backward" } else if is_repeat { "duplicate" } else { none }
}

fn Model.submit(edit self, reading: Reading) {
  (new, body) = entry_of(reading)
  reply = clerk().post("/trucks/1/entries", body)
  if @is_frozen(new.at) {
    expect reply.text_at("code") == "quarter_closed"
  } else if @clash(new) is some(code) {
    expect reply.text_at("code") == code
  } else {
    expect reply.status() == 201
    @log.push(Entry { ..new, id: Id<Entries>(reply.int_at("id")) })
  }
}

fn Model.void(edit self, pick: Int) {
  if @log.is_empty() { return }
  at = pick % @log.size
  status = clerk().delete("/entries/{@log[at].id}").status()
  expect status == if @is_frozen(@log[at].at) { 409 } else { 204 }
  if status == 204 { _ = @log.remove(at) }
}

fn Model.set_rates(edit self, number: Int, rate: TaxRate) {
  is_frozen = @is_frozen(@start(number))
  for place in Place.all {
    reply = clerk().put("/quarters/2026-Q{number}/rates/{place.code}", "\{\"per_gallon\":{rate}}")
    expect reply.status() == if is_frozen { 409 } else { 204 }
  }

  if not is_frozen {
    @rates[number] = Map.of(Place.all, place => (Code(place.code), rate))
  }
}

fn Model.close(edit self, number: Int) {
  reply = clerk().post("/quarters/2026-Q{number}/close", "")
  draft = @report(number)
  in_the_way = @log.filter(entry => entry.at < @start(number) and not @is_frozen(entry.at))

  // The sort is stable, and ids rise in order of arrival.
  if in_the_way.sorted_by(entry => entry.at).first() is some(first) {
    [open] = [2, 3, 4].filter(each => @is_in(each, first.at)) else panic("it's in one quarter")
    expect reply.text_at("code") == "earlier_quarter_open"
    expect reply.text_at("error")
      == "2026-Q{open} isn't closed, and has entry {first.id} of truck 1"
  } else if not draft.jumps.is_empty() {
    expect reply.text_at("code") == "region_jump"
  } else if draft.owed is none {
    expect reply.text_at("code") == "missing_rate"
  } else if not draft.missing_legs.is_empty() and not @closed.has(number) {
    accept = "/quarters/2026-Q{number}/close?accept_unexplained_miles="
    expect reply.text_at("code") == "missing_legs"
    expect clerk().post("{accept}{draft.unexplained_miles + 0.1}", "").text_at("code")
      == "missing_legs"
    expect clerk().post("{accept}{draft.unexplained_miles}", "").text_at("status") == "closed"
    @closed[number] = draft
  } else {
    expect reply.text_at("status") == "closed"
    @closed[number] = draft
  }

  if @closed.has(number) {
    for fixed in [number, number + 1] { @fixed_starts[fixed] = @start(fixed) }
  }
}

fn Model.latest(self, number: Int) -> Report {
  (@amended.get(number) else []).last() else @report(number)
}

// The figures that aren't zero, of those that get a later quarter an amended return.
fn compared(found: Report) -> Map<Text, Int?> {
  var all = Map<Text, Int?>()
  all["miles"] = found.unexplained_miles.units
  all["gallons"] = found.unexplained_gallons.units
  for line in found.regions {
    all["{line.region} miles"] = line.miles.units
    all["{line.region} burned"] = line.burned_gallons.units
    all["{line.region} bought"] = line.bought_gallons.units
    all["{line.region} reefer"] = line.reefer_gallons.units
    all["{line.region} owed"] = line.owed?.units
    all["{line.region} refundable"] = line.refundable?.units
  }

  all.retain((_, units) => units != some(0))
  all
}

// Makes the corrections, and returns the fields that send them and the status of any refusal.
fn Model.correct(edit self, wanted: Amendment) -> (Text, Int?) {
  var refusals = List<Int>(), ids = List<Text>(), bodies = List<Text>(), rate = ""
  if wanted.voids.size + wanted.adds.size == 0 and wanted.rate is none { refusals.push(400) }
  if not @closed.has(wanted.number) { refusals.push(409) }

  own = @log.filter(entry => @is_in(wanted.number, entry.at))
  for pick in wanted.voids {
    id = own.get(pick % max(own.size, 1))?.id else Id<Entries>(9999)
    if not @log.any(entry => entry.id == id) { refusals.push(404) }
    @log.retain(entry => entry.id != id)
    ids.push("{id}")
  }

  for reading in wanted.adds {
    (new, body) = entry_of(reading)
    if not @is_in(wanted.number, new.at) { refusals.push(400) }
    if @clash(new) is not none { refusals.push(409) }
    @log.push(new)
    bodies.push(scenes.for_truck(1, body))
  }

  if wanted.rate is some((place, pick)) {
    per_gallon = TaxRate.units(pick * 1001)
    @rates.get_or_insert(wanted.number, Map())[Code(place.code)] = per_gallon
    rate = "\"{place.code}\":{per_gallon}"
  }

  fields = "\"void\":[{ids.join(",")}],\"add\":[{bodies.join(",")}],\"rates\":\{{rate}}"
  (fields, refusals.first())
}

fn Model.amend(edit self, wanted: Amendment) {
  var next = copy self
  (fields, refusal) = next.correct(wanted)
  path = "/quarters/2026-Q{wanted.number}/amendments"
  start = "\{\"reason\":\"why\",{fields}"
  shown = clerk().post("{path}?preview=true", "{start}}")
  if refusal is some(status) {
    expect shown.status() == status and clerk().post(path, "{start}}").body == shown.body
    return
  }

  reached = [2, 3, 4].filter(number => {
    is_later = number > wanted.number and @closed.has(number)
    number == wanted.number
      or (is_later and compared(next.draft(number)) != compared(@latest(number)))
  })

  expect shown.int_at("returns.size") == reached.size
  drafts = reached.map(number => next.draft(number))
  miles = drafts.map(draft => "\"{draft.quarter}\":{draft.unexplained_miles}").join(",")
  reply = clerk().post(path, "{start},\"accept_unexplained_miles\":\{{miles}}}")
  if drafts.first_where(draft => not draft.jumps.is_empty() or draft.owed is none) is some(bad) {
    expect reply.text_at("code")
      == if bad.jumps.is_empty() { "missing_rate" } else { "region_jump" }
    expect reply.text_at("error").contains("{bad.quarter}")
    return
  }

  expect reply.int_at("returns.size") == reached.size
  for at, edit added in next.log[next.log.size - wanted.adds.size..] {
    added.id = Id<Entries>(reply.int_at("returns.0.corrections.add.{at}.id"))
  }

  for number in reached {
    draft = next.draft(number)
    next.amended.get_or_insert(number, []).push(draft)
  }

  self = next
}

fn cents(found: Report, place: Place) -> Int {
  lines = found.regions.filter(line => line.region == place.code)
  lines.sum(line => (line.owed else 0).units - (line.refundable else 0).units)
}

// Each return reads as it was filed, and the original plus the changes so far come to its amounts.
fn Model.check_returns(self, number: Int) {
  (path, filed) = ("/quarters/2026-Q{number}/amendments", @amended.get(number) else [])
  expect clerk().get(path).int_at("items.size") == filed.size
  var totals = Map.of(Place.all, place => (place, cents(@report(number), place)))
  for at, expected in filed {
    reply = clerk().get("{path}/{at + 1}")
    expect reply.json_at("report") == json.encode(expected)
    changes = json.decode<Map<Code, Usd>>(reply.json_at("changes"))
    expect reply.json_at("due") == "{changes.values().sum()}" and not changes.values().has(0)
    for place in Place.all {
      totals.get_or_insert(place, 0) += (changes.get(place.code) else 0).units
      expect totals.get(place) == some(cents(expected, place))
    }
  }
}

// A reply starts with its status and when it closed, and then has the report's own fields.
fn figures(text: Str) -> Str? { text.cut_text("\"quarter\":").1 }

fn agrees_with_a_list(actions: [Action]) {
  with_server(() => {
    add_map()
    expect clerk()
        .post("/trucks", `{"unit":"T1","tank_gallons":200,"reefer_tank_gallons":50,"worst_mpg":4}`)
        .status()
      == 201
    var model = Model {}
    for action in actions {
      match action {
        :submit(reading) => model.submit(reading)
        :fill_up(when, further, place) => {
          model.submit(Reading { kind: :full_fill, when, further, place, is_large: false })
        }
        :hand_over(when, further, place) => for kind in [Kind.trip_start, Kind.trip_end] {
          model.submit(Reading { kind, when, further, place, is_large: false })
        }
        :void(pick) => model.void(pick)
        :set_rates(number, pick) => model.set_rates(number, TaxRate.units(pick * 1001))
        :close(number) => model.close(number)
        :amend(wanted) => model.amend(wanted)
        :move(home) => {
          scenes.set_zone(home.zone)
          model.home = home
        }
      }
    }

    for number in 2..=4 {
      reply = clerk().get("/quarters/2026-Q{number}")
      expect (reply.text_at("status") == "closed") == model.closed.has(number)
      expect figures(reply.body) == figures(json.encode(model.report(number)))
      model.check_returns(number)

      // No correction was saved without the returns that show it.
      expect compared(model.draft(number)) == compared(model.latest(number))
    }
  })
}

test "the server agrees with a plain list of entries" (actions: Actions) {
  set_time_limit(5m)
  agrees_with_a_list(actions)
}

fn sent(kind: Kind, when: When, further: Further, place: Place) -> Action {
  :submit(Reading { kind, when, further, place, is_large: true })
}

test "a full tank at a quarter's first moment is measured from the one before it" {
  agrees_with_a_list([
    :fill_up(:start_of_q4, :level, :texas),
    :fill_up(:start_of_q3, :level, :texas),
    :fill_up(:in_spring, :level, :texas),
    sent(:partial_fill, :before_july, :level, :texas),
  ])
}

test "entries at one moment are read by odometer, and then as they arrived" {
  agrees_with_a_list([
    sent(:partial_fill, :before_july, :far, :texas),
    :fill_up(:before_july, :near, :texas),
    sent(:partial_fill, :before_july, :near, :texas),
    :fill_up(:before_july, :level, :texas),
    sent(:border, :start_of_q3, :level, :texas),
    :fill_up(:start_of_q3, :level, :oklahoma),
    sent(:checkpoint, :start_of_q4, :near, :kansas),
    sent(:checkpoint, :start_of_q4, :level, :oklahoma),
  ])
}

type Ties = List<(Kind, Place)> where it.size <= 8

test "any entries that are tied with a handover are read in the list's order" (
  before: Ties,
  after: Ties,
  pick: Pick?,
) {
  set_time_limit(5m)
  tied = before + [(Kind.trip_start, Place.texas), (Kind.trip_end, Place.texas)] + after
  var actions = tied.map(((kind, place)) => sent(kind, :in_spring, :near, place))
  if pick is some(voided) { actions.push(:void(voided)) }
  agrees_with_a_list(
    actions + [
      Action.fill_up(:in_spring, :level, :texas),
      :fill_up(:before_july, :near, :texas),
      :fill_up(:in_summer, :level, :texas),
    ]
  )
}

test "a start isn't moved past an end that's voided, or has another time or odometer" {
  agrees_with_a_list([
    :fill_up(:in_spring, :level, :texas),
    :hand_over(:in_spring, :near, :texas),
    :void(2),
    sent(:trip_end, :in_spring, :far, :texas),
    sent(:trip_start, :before_july, :far, :texas),
    sent(:trip_end, :start_of_q3, :level, :texas),
    :fill_up(:in_summer, :level, :texas),
  ])
}

test "when the last full tank is voided, fuel is measured from the one before it" {
  agrees_with_a_list([
    :fill_up(:in_spring, :level, :texas),
    :fill_up(:end_of_q3, :level, :texas),
    sent(:border, :in_summer, :level, :texas),
    :fill_up(:in_autumn, :level, :oklahoma),
    :void(1),
  ])
}

test "a trip's end still counts after a full tank and a quarter's end" {
  then = each(Kind.checkpoint, Kind.trip_start, Kind.border)
  agrees_with_a_list([
    sent(:trip_end, :in_spring, :level, :texas),
    sent(then, :in_spring, :level, :texas),
    :fill_up(:before_july, :level, :oklahoma),
    :fill_up(:in_summer, :level, :oklahoma),
    :fill_up(:in_autumn, :level, :oklahoma),
  ])
}

test "a voided entry after the quarter doesn't hide a jump over its end" {
  agrees_with_a_list([
    sent(:checkpoint, :in_spring, :level, :texas),
    sent(:checkpoint, :start_of_q3, :level, :texas),
    sent(:checkpoint, :in_autumn, :level, :kansas),
    :void(1),
    :close(2),
  ])
}

test "a close freezes the quarter's last moment, and the empty quarters before it" {
  agrees_with_a_list([
    :fill_up(:start_of_q3, :level, :texas),
    :fill_up(:start_of_q4, :level, :texas),
    :set_rates(3, 2),
    :close(3),
    :fill_up(:end_of_q3, :level, :texas),
    :fill_up(:in_spring, :level, :texas),
    :fill_up(:start_of_q4, :near, :texas),
    :set_rates(2, 1),
    :set_rates(4, 1),
    :void(0),
    :void(1),
    :close(2),
    :close(4),
  ])
}

type Amendments = List<Amendment> where it.size <= 8

// Few generated histories get as far as amending, so these start with every quarter closed, and
// date each added entry in the quarter that's amended, as UTC has it. The zone may change before
// each close, and after the last.
test "amendments agree with a plain list of entries" (
  amendments: Amendments,
  has_rates: Bool,
  moves: [Home?; 4],
) {
  set_time_limit(5m)
  var actions: List<Action> = [
    :fill_up(:in_spring, :level, :oklahoma),
    :fill_up(:in_spring, :far, :oklahoma),
    sent(:partial_fill, :in_summer, :level, :oklahoma),
    :fill_up(:in_summer, :far, :oklahoma),
    :fill_up(:in_autumn, :near, :oklahoma),
  ]
  for number in 2..=4 {
    if has_rates or number == 2 { actions.push(:set_rates(number, number)) }
    if moves[number - 2] is some(home) { actions.push(:move(home)) }
    actions.push(:close(number))
  }

  if moves[3] is some(home) { actions.push(:move(home)) }
  for wanted in amendments {
    moments = When.all.filter(when => samples.in_utc(2026, wanted.number).has(when.moment()))
    adds = wanted.adds.map(each => Reading { ..each, when: moments[Int(each.when) % moments.size] })
    actions.push(:amend(Amendment { ..wanted, adds }))
  }

  agrees_with_a_list(actions)
}

test "quarters that close in different zones agree with a plain list of entries" (
  homes: [Home; 4],
) {
  set_time_limit(5m)
  var actions = When.all.map(when => Action.fill_up(when, :level, :texas))
  for number in 2..=4 {
    actions += [Action.move(homes[number - 2]), :set_rates(number, number)]
    actions += When.all.map(when => sent(:reefer_fill, when, Further.all[number - 2], :texas))
    actions.push(:close(number))
  }

  new_rate = Amendment { number: 2, voids: [], adds: [], rate: (:texas, 1) }
  agrees_with_a_list(actions + [Action.move(homes[3]), :amend(new_rate)])
}

type Stops = List<(When, Further)> where it.size <= 6

test "a close names the entry that a plain list has in its way" (
  stops: Stops,
  homes: [Home; 3],
  pick: Pick,
) {
  set_time_limit(5m)
  var actions = [Action.move(homes[0])].list()
  actions += stops.map(((when, further)) => sent(:checkpoint, when, further, :texas))
  agrees_with_a_list(
    actions + [
      Action.close(4),
      :void(pick),
      :close(4),
      :move(homes[1]),
      :close(3),
      :close(2),
      :move(homes[2]),
      :close(4),
    ]
  )
}
