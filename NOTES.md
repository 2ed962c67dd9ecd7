# Notes

## Rules that must always hold
1. No mile is lost or invented. Regional miles plus unexplained miles equal the odometer difference
   exactly, and missing legs account for all of the unexplained ones. A leg that's too long for its
   time never counts toward a region.
2. No fuel is lost or invented. The fuel that's assigned equals the fuel that was consumed, and only
   missing legs burn unexplained fuel. Refrigeration fuel never counts as the truck's.
3. A partial fill is never treated as a full tank.
4. A purchase that couldn't fit the tank is flagged, even if the tractor's is split into small ones.
5. A truck's odometer never runs backward.
6. A new entry never makes one receipt count twice, even if both copies arrive at once.
7. Every entry is in exactly one quarter, whichever offset its time was written with. No change of zone
   moves one into or out of a closed quarter, even if it arrives during the close.
8. A report keeps every truck's miles and gallons, and its amounts are the tax on them.
9. No return is filed while a trip jumps between regions that share no border. None is filed with a
   missing leg unless the clerk accepted exactly the unexplained miles that are filed, even if a
   driver's entry arrives during the close or the amendment.
10. A filed return, original or amended, never changes. A closed quarter's entries and rates are frozen,
    in the database too. They change only together with the amended returns that show it, in every
    closed quarter that it reaches, even if another amendment, a close or a driver's entry arrives at
    once. Those returns keep every rule that an original does.
11. For each region, the original amount plus all of its changes equals the latest return's amount, to
    the cent.
12. One clerk's key files at most one amendment, ever.
13. Nothing is saved by a preview, a refused amendment, or a write with a query name that it doesn't take.
14. Once a token is replaced, nothing more is saved with it, even by a request that had begun.
15. A border is always there both ways or neither, whichever requests race.
16. A driver's write isn't turned away for how long a close, an amendment or a preview takes, and
    those who wait hold up no read, up to the limit in README.md.

## Other rules
Requests
- One database holds one carrier. Any driver may report for any truck.
- An account is shut out by giving it a new token and not handing that over, though a read that had
  begun can still finish. Account 1's is changed by ADMIN_TOKEN alone, and the route refuses it with
  `token_is_a_setting`.
- A write with a query name that it doesn't take gets a 400 that names it, and capitals matter. A close
  also gets a 400 for any body but an empty one or `{}`. A 401 or a 403 comes first, and reads ignore
  unknown names.
- Times are sent with any offset, and shown in UTC.
- An idempotency key lasts 24 hours, and a retry after that is carried out again. But a key that has
  filed an amendment then gets a 409 with `key_reused`, as it does at any time with another body or for
  a preview. It stays used when its clerk gets a new token. Keys are compared exactly, and a preview or
  a refusal doesn't use one up.

The log
- Entries may arrive in any order. They're read by time, then odometer, then order of arrival. But a
  `trip_start` that arrived before a `trip_end` with the same time and odometer is read just after the
  last such `trip_end`. So a trip with no miles and no time leaves the truck on a trip. The listing
  of entries keeps ties in order of arrival.
- An entry is refused if it makes the odometer run backward, repeats another or its receipt, or is
  dated before 1970 or over ten minutes ahead. A truck whose odometer is replaced is registered anew.
- A fill is a `duplicate` if the truck has an unvoided fill of any kind with the same time, odometer,
  region and gallons. If two real receipts are that alike, give them different times.
- An entry is corrected by voiding it and sending another. A voided one stays listed, and can't be
  restored.
- There's no quota on what a driver may store.
- `duplicate` confirms an exact guess at another driver's entry, `odometer_backward` can be used to
  find its reading and time, and gaps in ids count them.

Miles
- A leg is the road between two neighboring entries. It counts in the quarter where it ends.
- A leg is missing, and its miles are unexplained, if it's too long for its time, if it ends in another
  region than it began in, or if the truck moved between trips. That's from a `trip_end` to the next
  `trip_start` or `border`, and on any leg that ends at a `trip_start`.
- Part hours count in proportion toward a leg's longest length. An entry that ends a missing leg is
  still accepted.
- A jump is a leg, or a reported crossing, between regions with no border. It needn't have any
  miles, so a towed truck needs its crossings entered too.
- A jump that runs over a quarter's end stops both quarters from closing.

Fuel
- Each tank's fuel is shared among its legs by miles, to a thousandth of a gallon. If the truck
  didn't move between two full fills, it all goes to the region where it stood, even between trips.
- A tank that's burned across a quarter's end counts in the quarter of the full fill that measures it.
  Its fuel still goes to the regions where the miles were driven, but at that quarter's rates.
- Nobody is owed tax on fuel burned over unexplained miles, until the missing readings are entered.
  The report shows that fuel apart. Its leg may have ended in an earlier quarter, and then it doesn't
  stop this one's close.
- `unmeasured_miles` are those that weren't between two full tanks by the quarter's end. No tax is
  worked out for miles before a truck's first full tank, so start each log with one.
- An implausible purchase counts as bought and as burned until it's voided, and doesn't stop a close.
- A purchase is flagged if it's more than its tank had room for. Each leg adds what it could have
  burned at the truck's `worst_mpg`, rounded up to a thousandth, until the whole tank is room. A fill
  that isn't flagged takes its gallons from that. A full fill leaves at most 5% of the tank.
  Idling adds no room, so a long idle can get the next fill flagged.
- Each quarter follows the room from the last full fill before it, as if that went into an empty tank.
- Refrigeration fuel is flagged only if one purchase is over `reefer_tank_gallons`. Its fills aren't
  added up, since a truck may swap trailers.
- The tax on refrigeration fuel isn't refunded here. The report gives its gallons by region, for a
  separate claim.

The time zone
- It's the home terminal's, and serves every truck, wherever that is.
- A name is matched exactly, capitals included, and any other gets a 400 with `unknown_time_zone`. An old
  one such as `US/Central` is accepted, and reads back as it was sent.
- Quarters begin on the first of January, April, July and October, with any daylight saving. If the
  clocks show midnight twice, a quarter begins at the first.
- The zones' rules are built into the program, so a change in the law needs a build with newer ones.
- 1970-Q1 begins at midnight UTC in every zone, since the earliest entries have no other quarter.
- Open quarters follow a new zone at once. A closed one keeps the start and end that it was closed with,
  for amendments too, and an open one beside it meets it there. So if Q2 was closed in UTC, a receipt
  from 9 in the evening on June 30 in Chicago stays in Q3.

Closing
- Each region's amount is rounded once for the whole fleet, with half a cent going away from zero.
- A region needs a rate only if the gallons burned and bought there differ. Until it has one, its
  amounts and the totals are null. Rates don't carry over to the next quarter.
- A close freezes every entry and rate up to the quarter's end, so earlier quarters that have entries
  close first. Closing a quarter again returns the original report, even after an amendment.
- `earlier_quarter_open` names the earliest unvoided entry that's in the way, its truck, and the quarter
  whose report counts it, as in `2016-Q2 isn't closed, and has entry 4 of truck 2`. A tie in time goes
  to the lowest id.
- `missing_legs` gives the unexplained miles in its message. They have to be accepted even if they're 0.
  Accepting changes no figure and overrides no other refusal. With no missing leg, or in a quarter
  that's already closed, the figure is ignored.
- `accept_unexplained_miles` is plain digits, with at most one after the point. So `900.00`, `9e2` and
  an empty figure each get a 400, even where a good one would be ignored. That goes for the numbers
  in an amendment's body too.
- An open quarter's report uses the rules, borders and tank sizes as they are now.
- A change to a border doesn't wait for a close or an amendment. A return that's being worked out may
  be filed with the borders as they were before it.

Amending
- An amendment corrects one quarter, and its entries have to be dated in that. So a mistake that spans
  two takes several, and the returns in between may need miles accepted.
- The quarter has to be closed itself, even if it's empty and a later close froze it, or the code is
  `quarter_not_closed`.
- Voids apply first, then additions in order, then rates. A refusal's message starts with the
  correction that failed, counting from 0, as in `void[0]`, `add[1]` or `rates.OK`.
- A correction is refused as it would be in an open quarter, so an unknown entry, truck or rate's region
  is a 404. So is an entry that's already voided, or that's listed twice.
- The figures that get a later quarter a return are its unexplained miles and gallons, and each region's
  miles, gallons and amounts. A region with no line counts as zeros. A later quarter that gets none
  isn't checked, and needs no miles accepted.
- A later return isn't amended if only its flags change. So if a correction gives it an implausible
  purchase, or a missing leg with no miles or fuel, its latest return doesn't list that.
- Each return is refused as a close would be, with its quarter in the message, and its miles are
  accepted afresh each time. If two would be refused, the earlier quarter's refusal is given.
- A preview isn't stopped by jumps, missing rates or missing legs. While a return lacks a rate, its
  `changes` and `due` are null.
- An amended return also has its `quarter`, `number`, `reason`, `filed_by` (an account's id), `filed_at`
  and `corrections`. Its `changes` are in what's owed less what's refundable, and leave out zeros.
- Every quarter is worked out by the rules, borders and tank sizes as they are now. So a border that
  has since been removed stops an amendment, and a quarter that was closed under older rules can get
  an amended return that the corrections didn't cause.
- The ids of a preview's added entries are never used again, so filing gives them others.

Waiting
- A write that waits is checked when its turn comes, so a bad body's refusal waits too, and so does a
  retry's first reply. An unknown query name is refused at once.
- A write that waits is still saved if its sender hangs up, but not if their token has been replaced.
- Each copy's line goes in order of arrival. But a close or an amendment that's waiting on another copy
  can go between any two of its writes.
- Any other write can wait for a truck that an amendment corrects, or for its clerk's token. A copy of
  the server runs four such writes at once, and each gets a 503 after 30 seconds.

Databases from older builds
- One from before rule 6 may hold one receipt as two kinds of fill. Both count until one is voided.
- The key of an amendment that was filed before rule 12 lasts only 24 hours.
- An upgrade removes any border that runs only one way, and changes no filed return.
- After an upgrade, a build with no time zones can't close a quarter or start again.
