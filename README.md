# Fuel Bought Here, Burned There

An HTTP service on Postgres that traces a trucking fleet's fuel from the pump to the regions where
it was burned. Drivers submit fill-ups and odometer readings, and a clerk supplies the map and the
rates. Each quarter's report says what every region is owed or has to refund, and lists the missing
legs and implausible purchases to investigate. A return that has been filed can be amended. NOTES.md
has the rules that the spec left open.

## Running it
Build it with `stet build`, which writes tmp/main. It needs Postgres 14 or later, and makes its own
tables. It listens on 127.0.0.1:8080, unless HOST or PORT is set. ADMIN_TOKEN, of 16 bytes or more,
is the first clerk's token.

    export ADMIN_TOKEN=$(openssl rand -hex 16)
    DATABASE_URL=postgres://app@127.0.0.1/fuel tmp/main

This truck fills up in Texas and burns most of the tank in Oklahoma:

    api() { curl -s -X "$1" "127.0.0.1:8080$2" -H "Authorization: Bearer $ADMIN_TOKEN" ${3:+--json "$3"}; echo; }
    api PUT /regions/TX '{"name":"Texas"}'
    api PUT /regions/OK '{"name":"Oklahoma"}'
    api PUT /borders/TX/OK
    api PUT /quarters/2026-Q4/rates/TX '{"per_gallon":0.20}'
    api PUT /quarters/2026-Q4/rates/OK '{"per_gallon":0.19}'
    api POST /trucks '{"unit":"T1","tank_gallons":200,"reefer_tank_gallons":50}'
    api POST /trucks/1/entries '{"kind":"full_fill","at":"2026-10-05T08:00:00Z","odometer":1000,"region":"TX","gallons":150}'
    api POST /trucks/1/entries '{"kind":"border","at":"2026-10-05T10:00:00Z","odometer":1120,"region":"TX","to_region":"OK"}'
    api POST /trucks/1/entries '{"kind":"full_fill","at":"2026-10-05T19:00:00Z","odometer":1600,"region":"OK","gallons":100}'
    api POST /quarters/2026-Q4/close

It burned 20 gallons in Texas and 80 in Oklahoma, but paid tax on 150 and 100. So Texas refunds
$26.00 and Oklahoma $3.80.

## Routes
Every route but `GET /healthz` takes a bearer token. Accounts, trucks, entries and amended returns are
listed in pages, by `limit` and `after`. An error is `{"error": …}`, and a 409 for a rule has a `code`.

A `POST`, `PUT`, `PATCH` or `DELETE` with a query name that it doesn't take gets a 400 that names it,
and saves nothing. Capitals matter. A close also gets a 400 for any body but an empty one or `{}`. A
401 or a 403 comes first, and reads ignore unknown names.

| Route | Who | What |
|-|-|-|
| `GET`, `POST /accounts` | clerk | `name`, and a `role` of `driver` or `clerk` |
| `POST /accounts/:id/token` | clerk | Shows a new token once, and ends the last one. Account 1's is changed by ADMIN_TOKEN alone |
| `GET /regions` | either | Each region with its neighbors |
| `PUT /regions/:code` | clerk | `name`. A code is up to 8 capitals, digits or hyphens |
| `PUT`, `DELETE /borders/:one/:other` | clerk | A border, in both directions |
| `GET /trucks` | either | The fleet |
| `POST /trucks`, `PATCH /trucks/:id` | clerk | `unit`, `tank_gallons`, `reefer_tank_gallons` (0 if left out) and `worst_mpg` (3) |
| `POST /trucks/:id/entries` | either | `kind`, `at`, `odometer`, `region`, and what the kind needs |
| `GET /trucks/:id/entries` | either | The log, from `since` if that's given. A driver sees only their own entries |
| `DELETE /entries/:id` | either | Voids an entry. A driver can void only their own |
| `GET /time_zone` | either | The home terminal's zone, as `name`. It's `UTC` until it's set |
| `PUT /time_zone` | clerk | `name`, from the IANA database. Any other is a 400 with `unknown_time_zone` |
| `GET /quarters/:quarter/rates` | clerk | The rates of a quarter, such as `2026-Q4` |
| `PUT /quarters/:quarter/rates/:region` | clerk | `per_gallon`, in dollars to four places |
| `GET /quarters/:quarter` | clerk | The report so far, or the original as it was closed |
| `POST /quarters/:quarter/close` | clerk | Closes it, or refuses with `region_jump`, `missing_rate`, `quarter_not_over`, `earlier_quarter_open` or `missing_legs` |
| `POST /quarters/:quarter/amendments` | clerk | Corrects a closed quarter, and files amended returns. With `?preview=true`, it only shows them |
| `GET /quarters/:quarter/amendments` | clerk | Its amended returns, oldest first and without their reports |
| `GET /quarters/:quarter/amendments/:number` | clerk | A whole one, as it was filed |

| An entry's `kind` | Also needs | Means |
|-|-|-|
| `trip_start`, `trip_end` | | A trip begins or ends |
| `border` | `to_region` | The truck leaves `region` |
| `checkpoint` | | Any other reading, as at the end of a quarter |
| `full_fill`, `partial_fill` | `gallons` | Fuel for the tractor, which did or didn't fill its tank |
| `reefer_fill` | `gallons` | Fuel for the trailer's refrigeration unit |

A fill is refused as a `duplicate` if the truck has an unvoided fill of any kind with the same time,
odometer, region and gallons. If two real receipts are that alike, give them different times.

Miles have one decimal place, and gallons three. A report has the totals `owed` and `refundable`, a
line for each of its `regions`, and the miles and fuel of each of its `trucks`. What needs attention
is in `jumps`, `missing_legs`, `implausible_purchases` and `missing_rates`.

A leg is missing if it's longer than 1,500 miles plus 100 miles an hour for the time between its two
entries, with part hours in proportion. The entry is still accepted, but the leg's miles and fuel are
unexplained. That catches a large odometer typo, and smaller ones pass. Void a typo rather than
accept its miles, since once it's filed, the truck's true readings are refused until an amendment
voids it.

`earlier_quarter_open` names the earliest unvoided entry that's in the way, its truck, and the quarter
whose report counts it, as in `2016-Q2 isn't closed, and has entry 4 of truck 2`. A tie in time goes to
the lowest id.

While the report lists a missing leg, a close is refused with `missing_legs`, and the message gives
the unexplained miles. If the readings can't be recovered, add `?accept_unexplained_miles=900.0` to
the close. The figure has to equal the report's `unexplained_miles` as it would be filed, even if
that's 0. Accepting changes no figure and overrides no other refusal. With no missing leg, or in a
quarter that's already closed, the figure is ignored.

There's no quota on entries. A request may use 1 GiB of memory, so a quarter with 900,000 missing legs
still closes, but one with a million fails with a 500. Entries can only be voided one at a time, or
200 in an amendment.

## The time zone
A quarter begins at the first moment of January 1, April 1, July 1 or October 1 at the home terminal,
with any daylight saving, wherever a truck is. Times are sent with any offset, and shown in UTC.

    api PUT /time_zone '{"name":"America/Chicago"}'

Open quarters follow a new zone at once. A closed quarter keeps the start and end that it was closed
with, for amendments too, and an open one beside it meets it there. So if Q2 was closed in UTC, Q3
runs from midnight UTC on July 1 to midnight in Chicago on October 1.

The zones' rules are built into the program, so a change in the law needs a build with newer ones.

When you upgrade from a build with no zones, stop its copies first. Once the database is migrated,
that build can't close a quarter or start again.

## Amending a return
After the example above, a receipt for 30 gallons turns up:

    api POST /quarters/2026-Q4/amendments '{"reason":"A late receipt","add":[{"truck_id":1,"kind":"partial_fill","at":"2026-10-05T09:00:00Z","odometer":1060,"region":"TX","gallons":30}]}'

The truck burned 130 gallons, so Texas refunds $4.80 more, and Oklahoma's amount rises by $4.56.

The body has a `reason` of 1 to 500 characters, and 1 to 200 corrections in all: `void` is a list of
entry ids, `add` a list of entries with their `truck_id`, and `rates` a map from region to dollars a
gallon. The entries have to be dated in the quarter, and it has to be closed, or the code is
`quarter_not_closed`. Otherwise each correction is refused as it would be in an open quarter.

The reply's `returns` has one for the quarter, and one for each later closed quarter whose figures
now differ. Each has its `quarter`, `number`, `reason`, `filed_by` (an account's id), `filed_at`,
`corrections` and `report`. Its `changes` say by how much each region's amount, owed less refundable,
has moved since the quarter's previous return. `due` is their sum, and below zero it's a refund.

Each return is refused as a close would be, and the message names its quarter. Miles are accepted
afresh each time, as in `"accept_unexplained_miles":{"2026-Q4":900.0}`. After a refusal nothing is
saved. A preview isn't stopped by jumps, missing rates or missing legs, so use it to find them. While
a return lacks a rate, its `changes` and `due` are null.

To retry safely, send an `idempotency-key`. Once a clerk's key has filed an amendment, it never files
another for that clerk. For 24 hours a retry gets the first reply, or a 409 if that was over 1 MiB.
After that, or with another body, it gets a 409 with `key_reused`. A preview or a refusal doesn't use
up a key. A key lasts only 24 hours on other routes, or if its amendment was filed by a build from
before this rule. A retry after that is carried out again.

An amendment takes about as long as closing its quarter and every later one, and may use 2 GiB for
all of its returns together. One with 900,000 missing legs is filed in about seven seconds.

## Writes that wait
While a close, an amendment or a preview is worked out, writes to entries, rates and the time zone
wait for it, and then get their usual answers. Reads go on meanwhile. A close, an amendment or a
preview may take five minutes, counting its own wait, so give a driver's request at least that long.

Each copy of the server has a line of 500 places, for those writes and for closes, amendments and
previews, including the one that's under way. Past that, a write gets a 503 with `busy`, and saves
nothing. A server that's short of memory or open files may do that sooner. 4,096 files are enough.

## What's proved
The proofs cover working out a report and deciding whether to file it. They take the logs, borders,
rates, zone and earlier returns as given. Loading the right ones, and saving or sending the result,
are only tested. The proofs don't rule out a 500.

For a quarter's start and end:
- Each is at the zone's midnight, unless the quarter or its neighbor on that side is closed.
  (NOTES.md has one exception, for the start of 1970.)
- No change of zone moves a closed quarter.
- Each quarter ends just where the next begins, with no gap or overlap, and a close keeps it so.
  At a year's end, this relies on the program knowing that Q1 follows Q4, which isn't proved. No
  test changes zone after closing one of those two and then checks the other.
- A close asks for the lock on writes before it looks up the start and end, and is never dated
  before that end.

For one truck's quarter:
- Its entries are just those from the quarter's start up to, but not including, its end.
- Regional miles plus unexplained miles equal the odometer difference exactly. A region has the
  miles of just the legs that start and end in it during a trip, and aren't too long for their time.
  Every other leg is listed as missing, unless the truck stood still in one region, and those add up
  to the rest.
- Regional fuel plus unexplained fuel equals fuel consumed. That's what the tractor took after one
  full tank, up to and including the next, so it leaves out what was burned before the first full
  tank or since the last. A partial fill never starts or ends a measurement.
- Each region gets its legs' shares of each tank by miles, to within a thousandth of a gallon a leg,
  and never less than nothing.
- No miles or fuel consumed are lost or counted twice at a quarter's end.
- A purchase is credited where it was made. Refrigeration fuel is counted apart, and neither as
  consumed nor as the tractor's.
- A purchase is flagged exactly when it's more than the room that NOTES.md gives. So one is flagged
  if it's larger than its tank.
- After a full tank in the quarter, the tractor's unflagged purchases add up to no more than its
  miles could have burned, plus 5% of the tank and a thousandth of a gallon a leg.
- Nothing is flagged if no tank overflowed, each full fill reached 95%, and the truck kept to its
  `worst_mpg` on every leg. A good average isn't enough, so idling can get an honest fill flagged.
- A jump is listed exactly when the log has one that touches the quarter.

For the fleet's report, whether it's open, an original or in an amended return:
- It has every truck that was loaded, with that truck's figures and flags.
- Each region that was visited has one line, with the sum of the trucks' miles and gallons there. The
  lines plus what's unexplained equal the trucks' odometer differences and the fuel they consumed.
- A line's amount is that region's rate for the quarter on the gallons burned less those bought, to
  the nearest cent. The totals are the sums of the lines, and are null just while a rate is missing.
- It lists a jump if any truck has one, and none is filed with a jump or without its totals.
- It lists a missing leg if any truck has one that ends in the quarter, even with no miles. None is
  filed with one, unless the close or the amendment accepted exactly its unexplained miles.
- Only a close files an original, and only an amendment an amended return. Each reads the report after
  it has asked for the lock on writes, and an amendment after it has made its corrections.

For an amendment:
- Its quarter gets a return. Each later closed quarter gets one exactly when its unexplained miles or
  gallons, or a region's miles, gallons or amounts, differ from its latest return.
- A filed return has the next number. Its `changes` take each region's amount from the latest return's
  to its own, with no zeros, and `due` is their sum. So the original plus all changes is the latest.
- A preview files nothing, and asks for its transaction to be rolled back.

## What's checked as it runs
The database refuses these, whichever route or program sends them:
- Adding or voiding an entry, or changing a rate, in a closed quarter or before one. A write that
  races a close is either in the report or refused. The one exception is an amendment's own quarter,
  in the transaction that goes on to file a return for it. The database doesn't check what that says.
- Editing, deleting or restoring an entry, or changing or deleting a return, original or amended.
- A reading that would make an odometer run backward.
- A second copy of a receipt, as any kind of fill.
- A second amendment by one clerk with the same key.
- A border in only one direction. An upgrade removes any that an older build left, and changes no
  filed return.

So any program that writes entries or rates has to use read committed, which is Postgres's default.
The database's owner can still turn those triggers off. Each log is also checked for order as it's
loaded, and the report fails if one runs backward.

## What's only tested
- That a report is given the right trucks, borders and rates, and enough of each log before and after
  the quarter. The server is compared with a plain list on generated histories, with entries at the
  edges of quarters, several at one moment, and voided ones.
- That a handover's `trip_start` is read after its `trip_end`, whichever arrived first. It's proved
  only that putting them in order loses and repeats no entry.
- When midnight is in each zone, and that the zone and a closed quarter's start and end are saved and
  read back. The plain list changes its zone too.
- That quarters close in order and only once they're over, and that a good one does close, as does
  one whose unexplained miles are accepted.
- Which entry and quarter `earlier_quarter_open` names.
- `unmeasured_miles`, `mpg`, what each listed jump says, and the report's JSON. Most figures are
  also compared with a slow model on generated logs.
- That an amendment makes and refuses the right corrections, finds the later closed quarters, reads
  back the latest return's figures, and saves nothing if it's refused or a preview. Amendments are
  compared with the plain list too.
- That the database's checks above work, and that the locks hold while drivers, closes, amendments
  and changes of zone race each other, or clerks race on a border.
- That writes wait their turn without holding up reads, and that the line has 500 places.
- That every route that writes refuses a query name that it doesn't take, and that a close refuses
  a body.
- That no write is saved with a token that has been replaced. A read that had begun can still finish.
- Who may do what, and that no reply tells a driver what another bought, or where. A refusal can
  still tell them another's odometer reading and its time, or confirm an exact guess at an entry.
- Size. A quarter of 500 trucks and 360,000 entries closes in about two seconds. One with
  300,000 missing legs closes too, and 200 corrections amend both in five to ten seconds. Run
  slow/full_fleet.sh for those sizes, since the gate uses under half of them.
