# Fuel Bought Here, Burned There

An HTTP service on Postgres that traces a trucking fleet's fuel from the pump to the regions where
it was burned. Drivers submit fill-ups and odometer readings, and a clerk supplies the map and the
rates. Each quarter's report says what every region is owed or has to refund, and lists the missing
legs and implausible purchases to investigate. NOTES.md has the rules that the spec left open.

## Running it
Build it with `stet build`, which writes tmp/main. It needs Postgres 14 or later, and makes its own
tables. It listens on 127.0.0.1:8080, unless HOST or PORT is set. ADMIN_TOKEN, of 16 bytes or more,
is the first clerk's token.

    export ADMIN_TOKEN=$(openssl rand -hex 16)
    DATABASE_URL=postgres://app@127.0.0.1/fuel tmp/main

This truck fills up in Texas and burns most of the tank in Oklahoma:

    api() { curl -s -X "$1" "127.0.0.1:8080$2" -H "Authorization: Bearer $ADMIN_TOKEN" ${3:+--json "$3"}; echo; }
    api PUT /regions/TX '{"name":"Texas"}'
    api PUT /regions/OK '{"name":"Oklahoma"}'
    api PUT /borders/TX/OK
    api PUT /quarters/2026-Q4/rates/TX '{"per_gallon":0.20}'
    api PUT /quarters/2026-Q4/rates/OK '{"per_gallon":0.19}'
    api POST /trucks '{"unit":"T1","tank_gallons":200,"reefer_tank_gallons":50}'
    api POST /trucks/1/entries '{"kind":"full_fill","at":"2026-10-05T08:00:00Z","odometer":1000,"region":"TX","gallons":150}'
    api POST /trucks/1/entries '{"kind":"border","at":"2026-10-05T10:00:00Z","odometer":1120,"region":"TX","to_region":"OK"}'
    api POST /trucks/1/entries '{"kind":"full_fill","at":"2026-10-05T19:00:00Z","odometer":1600,"region":"OK","gallons":100}'
    api POST /quarters/2026-Q4/close

It burned 20 gallons in Texas and 80 in Oklahoma, but paid tax on 150 and 100. So Texas refunds
$26.00 and Oklahoma $3.80.

## Routes
Every route but `GET /healthz` takes a bearer token. Accounts, trucks and entries are listed in
pages, by `limit` and `after`. An error is `{"error": …}`, and a 409 for a rule has a `code`.

| Route | Who | What |
|-|-|-|
| `GET`, `POST /accounts` | clerk | `name`, and a `role` of `driver` or `clerk` |
| `POST /accounts/:id/token` | clerk | Shows a new token once, and ends the last one |
| `GET /regions` | either | Each region with its neighbors |
| `PUT /regions/:code` | clerk | `name`. A code is up to 8 capitals, digits or hyphens |
| `PUT`, `DELETE /borders/:one/:other` | clerk | A border, in both directions |
| `GET /trucks` | either | The fleet |
| `POST /trucks`, `PATCH /trucks/:id` | clerk | `unit`, `tank_gallons`, `reefer_tank_gallons` (0 if left out) and `worst_mpg` (3) |
| `POST /trucks/:id/entries` | either | `kind`, `at`, `odometer`, `region`, and what the kind needs |
| `GET /trucks/:id/entries` | either | The log, from `since` if that's given. A driver sees only their own entries |
| `DELETE /entries/:id` | either | Voids an entry. A driver can void only their own |
| `GET /quarters/:quarter/rates` | clerk | The rates of a quarter, such as `2026-Q4` |
| `PUT /quarters/:quarter/rates/:region` | clerk | `per_gallon`, in dollars to four places |
| `GET /quarters/:quarter` | clerk | The report so far, or as it was closed |
| `POST /quarters/:quarter/close` | clerk | Closes it, or refuses with `region_jump`, `missing_rate`, `quarter_not_over` or `earlier_quarter_open` |

| An entry's `kind` | Also needs | Means |
|-|-|-|
| `trip_start`, `trip_end` | | A trip begins or ends |
| `border` | `to_region` | The truck leaves `region` |
| `checkpoint` | | Any other reading, as at the end of a quarter |
| `full_fill`, `partial_fill` | `gallons` | Fuel for the tractor, which did or didn't fill its tank |
| `reefer_fill` | `gallons` | Fuel for the trailer's refrigeration unit |

Miles have one decimal place, and gallons three. A report has the totals `owed` and `refundable`, a
line for each of its `regions`, and the miles and fuel of each of its `trucks`. What needs attention
is in `jumps`, `missing_legs`, `implausible_purchases` and `missing_rates`.

## What's proved
For any stretch of one truck's log:
- Regional miles plus unexplained miles equal the odometer difference exactly.
- Assigned fuel equals fuel consumed, which is what the tractor took after the first full tank, up
  to and including the last.
- Fuel is only ever assigned from one full fill to the next, and never from or to a partial one.
- Refrigeration fuel counts neither as consumed nor as the tractor's purchases.
- A purchase that's larger than the whole tank is flagged.

For a quarter:
- A region's amount is its rate on the gallons burned less those bought, to the nearest cent.
- A truck's review lists a jump exactly when its log has one that touches the quarter, a report lists
  one exactly when a review does, and no report is closed with a jump or without its totals.

## What's only tested
- Which region gets each leg's miles and fuel, which entries belong to a quarter, and the fleet's
  totals. These are compared with a slow model on generated logs.
- That a purchase is flagged when the tank can't have had room for it, and an honest one isn't.
- All that rests on the database: loading each truck's log and the borders, who may do what, that an
  odometer never runs backward, and that a closed quarter never changes, even while drivers race the
  close. The database also refuses any change to a closed report.
- Size. A quarter of 500 trucks and 360,000 entries closes in about a second.
