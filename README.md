# Fuel Bought Here, Burned There

A trucking fleet pays fuel tax where it buys diesel, but owes it where the diesel is burned. This HTTP
service works out the difference. Drivers submit fill-ups and odometer readings, and a clerk supplies
the map and the rates. Each quarter's report says what every region is owed or has to refund, and lists
the missing legs and implausible purchases to investigate. The clerk closes the quarter to file that
report as its return, and can amend it later. NOTES.md has the detailed rules.

## Closing a quarter
Run this in one shell, from the project's folder. It builds the server, and starts it in the background
on a new development database.

    stet build
    export ADMIN_TOKEN=$(openssl rand -hex 16)
    DATA=$(mktemp -d) DATABASE_URL= kit/bin/with-database tmp/main > tmp/server.log 2>&1 &
    curl -s --retry 30 --retry-delay 1 --retry-connrefused 127.0.0.1:8080/healthz; echo

This truck fills up in Texas and burns most of the tank in Oklahoma.

    api() { curl -s -X "$1" "127.0.0.1:8080$2" -H "Authorization: Bearer $ADMIN_TOKEN" --json "$3"; echo; }
    api PUT /regions/TX '{"name":"Texas"}'
    api PUT /regions/OK '{"name":"Oklahoma"}'
    api PUT /borders/TX/OK
    api PUT /quarters/2026-Q4/rates/TX '{"per_gallon":0.20}'
    api PUT /quarters/2026-Q4/rates/OK '{"per_gallon":0.19}'
    api POST /trucks '{"unit":"T1","tank_gallons":200,"reefer_tank_gallons":50}'
    api POST /trucks/1/entries '{"kind":"full_fill","at":"2026-10-05T08:00:00Z","odometer":1000,"region":"TX","gallons":150}'
    api POST /trucks/1/entries '{"kind":"border","at":"2026-10-05T10:00:00Z","odometer":1120,"region":"TX","to_region":"OK"}'
    api POST /trucks/1/entries '{"kind":"full_fill","at":"2026-10-05T19:00:00Z","odometer":1600,"region":"OK","gallons":100}'
    api POST /quarters/2026-Q4/close

It burned 20 gallons in Texas and 80 in Oklahoma, but paid tax on 150 and 100. So Texas refunds $26.00
and Oklahoma $3.80. If a receipt for 30 gallons then turns up, the clerk amends the return.

    api POST /quarters/2026-Q4/amendments '{"reason":"A late receipt","add":[{"truck_id":1,"kind":"partial_fill","at":"2026-10-05T09:00:00Z","odometer":1060,"region":"TX","gallons":30}]}'

Texas now refunds $4.80 more, and Oklahoma's amount rises by $4.56. Stop the server with `kill $!`.

For real use, run tmp/main with DATABASE_URL set to a database on Postgres 14 or later, where it makes its
own tables. ADMIN_TOKEN is the first clerk's token, and needs at least 16 bytes. The server listens on
127.0.0.1:8080, unless HOST or PORT is set. Several copies can share a database, but stop an older
build's copies before you upgrade.

## Routes
Every route but `GET /healthz` takes a bearer token. An error is `{"error": …}`, and a 409 for a rule has
a `code`. Accounts, trucks, entries and amended returns are listed in pages, by `limit` and `after`.

| Route | Who | What it does |
|-|-|-|
| `GET`, `POST /accounts` | clerk | An account has a `name`, and a `role` of `driver` or `clerk`. |
| `POST /accounts/:id/token` | clerk | This shows a new token once, and ends the last one. |
| `GET /regions`, `/trucks`, `/time_zone` | either | These show the map, the fleet and the zone. |
| `PUT /regions/:code` | clerk | A region has a `name`. Its code is up to 8 capitals, digits or hyphens. |
| `PUT`, `DELETE /borders/:one/:other` | clerk | These add and remove a border. |
| `POST /trucks`, `PATCH /trucks/:id` | clerk | A truck has a `unit`, `tank_gallons`, `reefer_tank_gallons` (0 if left out) and `worst_mpg` (3). |
| `PUT /time_zone` | clerk | Quarters begin at midnight in the IANA zone with this `name`. It's `UTC` until it's set. |
| `POST /trucks/:id/entries` | either | An entry has a `kind`, `at`, `odometer` and `region`. |
| `GET /trucks/:id/entries` | either | This lists the log, from `since` if that's given. A driver sees only their own entries. |
| `DELETE /entries/:id` | either | This voids an entry. A driver can void only their own. |
| `GET /quarters/:quarter/rates` | clerk | This lists the rates of a quarter, such as `2026-Q4`. |
| `PUT /quarters/:quarter/rates/:region` | clerk | A rate is `per_gallon`, in dollars to four places. |
| `GET /quarters/:quarter` | clerk | This shows the report so far, or the original return. |
| `POST /quarters/:quarter/close` | clerk | This files the original return. |
| `POST /quarters/:quarter/amendments` | clerk | This corrects a closed quarter and files amended returns. With `?preview=true`, it only shows them. |
| `GET /quarters/:quarter/amendments` | clerk | This lists amended returns, oldest first. Add `/:number` to get one with its report. |

An entry's `kind` is `trip_start`, `trip_end`, `checkpoint` for any other reading, or `border`, which also
needs a `to_region`. A purchase needs `gallons`, and is a `full_fill`, a `partial_fill`, or a `reefer_fill`
for the trailer's refrigeration unit. Miles have one decimal place, and gallons three.

A report has the totals `owed` and `refundable`, a line for each of its `regions`, and the miles and fuel
of its `trucks`. What needs attention is in `jumps`, `missing_legs`, `implausible_purchases` and
`missing_rates`. A close is refused with `quarter_not_over`, `earlier_quarter_open`, `region_jump`,
`missing_rate` or `missing_legs`. If a missing leg's readings can't be recovered, accept the report's
`unexplained_miles` by adding, say, `?accept_unexplained_miles=900.0`.

An amendment has a `reason` and corrections. `void` lists entry ids, `add` lists entries with their
`truck_id`, and `rates` maps regions to dollars a gallon. Miles are accepted as in
`"accept_unexplained_miles":{"2026-Q4":900.0}`. Each of the reply's `returns` has its `report`, the
`changes` by region since the quarter's last return, and their sum as `due`, which is below zero for a
refund. To retry safely, send an `idempotency-key` header.

## Limits
- A leg counts as missing if it's longer than 1,500 miles plus 100 miles an hour for its time. That
  catches a large odometer typo, and smaller ones pass. Void a typo rather than accept its miles, since
  once it's filed, the truck's true readings are refused until an amendment voids it.
- An amendment has 1 to 200 corrections, and a reason of 1 to 500 characters.
- A retry with the same key gets the first reply for 24 hours, or a 409 if that reply was over 1 MiB.
- A close, an amendment or a preview may take five minutes, counting its own wait. Writes to entries,
  rates and the zone wait for it, so give a driver's request at least that long. Reads go on meanwhile.
- Each copy of the server has a line of 500 places for all of those, including the one that's under way.
  Past that, a write gets a 503 with `busy`, and saves nothing. A server that's short of memory or open
  files may do that sooner, but 4,096 files are enough.
- A report or a close may use 1 GiB of memory, and an amendment 2 GiB for all of its returns together.
  An amendment works out its own quarter and every later closed one again, so an old one takes longer.
- With 500 trucks on four cores, a quarter of 960,000 entries closed in about two seconds. One with
  900,000 missing legs closed in about 12, and 200 corrections amended both in under 30.

## What's proved
`stet prove` covers working out a report and deciding whether to file it. It takes the logs, borders,
rates, zone and earlier returns as given, and doesn't rule out a 500.

- **Quarters.** Each runs between the zone's midnights, unless it or its neighbor is closed (NOTES.md has
  an exception for 1970). No change of zone moves a closed quarter, and each ends just where the next
  begins. A truck's quarter has just the entries in that time, and no miles or fuel consumed are lost or
  counted twice at its end.
- **Miles.** Regional miles plus unexplained miles equal the odometer difference exactly. A region has
  just the legs that start and end in it during a trip, and aren't too long for their time. The missing
  legs add up to the rest.
- **Fuel.** Regional fuel plus unexplained fuel equals what the tractor took after one full tank, up to
  and including the next. A partial fill never starts or ends that measurement. Each tank is shared by
  miles, to within a thousandth of a gallon a leg. A purchase is credited in the quarter and region where
  it was made, and refrigeration fuel is counted apart.
- **Flags.** A purchase is flagged exactly when it's more than the room that NOTES.md gives. After a full
  tank in the quarter, the tractor's unflagged purchases add up to no more than its miles could have
  burned, plus 5% of the tank and a thousandth of a gallon a leg. Nothing is flagged if no tank
  overflowed, each full fill reached 95%, and the truck kept to its `worst_mpg` on every leg.
- **Reports.** A report has every truck that was loaded, with its flags, and one line of their sums for
  each region that they visited. A line's amount is its rate on the gallons burned less those bought, to
  the nearest cent. The totals are the sums of the lines, and are null just while a rate is missing.
- **Filing.** No return is filed without its totals, or if a log has a jump that touches the quarter.
  None is filed with a missing leg, unless exactly its unexplained miles were accepted. Only a close
  files an original, and it's never dated before the quarter's end. A close or an amendment asks for the
  lock on writes before it reads the report.
- **Amendments.** The corrected quarter gets a return, which is worked out after the corrections. A later
  closed quarter gets one exactly when its figures differ from its latest return. Each has the next
  number, and the original plus all changes is the latest. A preview files nothing, and asks for its
  transaction to be rolled back.

## What's checked as it runs
Whichever program sends it, the database refuses a change to a filed return, any change to an entry but
voiding it, an odometer that runs backward, a second copy of a receipt, a border in one direction only,
and a second amendment by one clerk with the same key. It also refuses changes to the entries and rates
of a closed quarter or one before it. The exception is an amendment's own quarter, in the transaction
that files a return for it, though the database doesn't check what that return says.

So any program that writes entries or rates has to use read committed, which is Postgres's default. The
database's owner can still turn the triggers off, so a report also fails if a log runs backward.

## What's only tested
`stet test --scripts` runs the tests, and slow/full_fleet.sh runs a larger fleet.

- Loading the right data, and saving and sending the result, are only tested. So are the order of tied
  entries, and which corrections an amendment makes or refuses. The server is compared with a plain list
  on generated histories.
- Tests check when midnight is in each zone, that Q1 follows Q4, that quarters close in order, and that a
  good one does close.
- Tests check `unmeasured_miles`, `mpg`, the report's JSON, and what a listed jump or a refused close
  says. Most figures are also compared with a slow model.
- Tests check that the database's refusals work, that the locks hold when requests race, that a preview
  or a refusal saves nothing, and that writes wait their turn without holding up reads.
- Tests check who may do what, that no write is saved with a replaced token or an unknown query name, and
  that no reply tells a driver what another bought, or where. NOTES.md says what a refusal can give away.
