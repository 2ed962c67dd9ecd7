# Notes

## Open questions
The spec is silent on these. Each has the answer that the program gives today.

- **Which quarter gets a tank that's burned across the quarter's end?** The one with the full fill
  that measures it. Its fuel still goes to the regions where the miles were driven, but at the later
  quarter's rates. So a parked or sold truck never holds up a return.
- **Who is owed tax on fuel burned over unexplained miles?** Nobody, until the missing readings are
  entered. The report shows that fuel apart.
  Nor is tax worked out for miles before a truck's first full tank, so start each log with one.
- **Does an implausible purchase count?** Yes, as bought and as burned, until someone voids it. It
  doesn't stop a close.
- **Is the tax on refrigeration fuel refunded?** Not here. The report gives its gallons by region,
  for a separate claim.
- **Should refrigeration fills be added up?** They aren't, since a truck may swap trailers. So three
  of nearly 50 gallons at one moment pass for a 50-gallon tank. A burn rate by the hour would flag them.
- **Can a closed quarter be amended?** No. A receipt that turns up after the close is refused. So is
  a crossing, if a trip that was under way at the close later turns out to have jumped.
- **How much may one driver store?** There's no quota. A quarter with 360,000 missing legs closes, but
  one with a million runs out of memory, and entries can only be voided one at a time.
- **Whose midnight ends a quarter?** UTC's.
- **How private are a driver's entries?** Other drivers can't list them. But `duplicate` confirms an
  exact guess at one, `odometer_backward` can be used to find its reading and time, and gaps in ids
  count them. Without those refusals, a receipt could count twice or an odometer run backward.

## Rules that must always hold
1. No mile is lost or invented: regional miles plus unexplained miles equal the odometer difference
   exactly.
2. No fuel is lost or invented: the fuel that's assigned equals the fuel that was consumed.
3. A partial fill is never treated as a full tank.
4. Refrigeration fuel never counts as the truck's fuel.
5. A quarter can't close while a trip jumps between regions that share no border.
6. A purchase that couldn't fit the tank is flagged, even if the tractor's is split into small ones.
7. Once a quarter is closed, its figures, entries and rates never change.
8. A truck's odometer never runs backward.
9. Missing legs account for all of the unexplained miles, and only they burn unexplained fuel.
10. A report keeps every truck's miles and gallons, and its amounts are the tax on them.
11. Once a token is replaced, nothing more is saved with it, even by a request that had begun.
12. No quarter is filed with a missing leg unless the clerk accepted exactly the unexplained miles
    that are filed, even if a driver's entry arrives during the close.
13. A leg that's too long for its time never counts toward a region.
14. A new entry never makes one receipt count twice, even if both copies arrive at once.

## Other rules
The log
- One database holds one carrier. Any driver may report for any truck.
- Entries may arrive in any order. They're read by time, then odometer, then order of arrival. But a
  `trip_start` that arrived before a `trip_end` with the same time and odometer is read just after the
  last such `trip_end`. So a trip with no miles and no time leaves the truck on a trip. The listing
  of entries keeps ties in order of arrival.
- An entry is refused if it makes the odometer run backward, repeats another exactly, or is dated
  before 1970 or over ten minutes ahead. A truck whose odometer is replaced is registered anew.
- A database from before rule 14 may hold one receipt as two kinds of fill. Both count until one is
  voided.
- An entry is corrected by voiding it and sending another. A voided one stays listed, and can't be
  restored.
- An account is shut out by giving it a new token and not handing that over. For account 1 that's
  refused with `token_is_a_setting`.

Miles
- A leg is the road between two neighboring entries. It counts in the quarter where it ends.
- A leg is missing, and its miles are unexplained, if it's too long for its time, if it ends in another
  region than it began in, or if the truck moved between trips. That's from a `trip_end` to the next
  `trip_start` or `border`, and on any leg that ends at a `trip_start`.
- A jump is a leg, or a reported crossing, between regions with no border. It needn't have any
  miles, so a towed truck needs its crossings entered too.
- A jump that runs over a quarter's end stops both quarters from closing.

Fuel
- Each tank's fuel is shared among its legs by miles, to a thousandth of a gallon. If the truck
  didn't move between two full fills, it all goes to the region where it stood, even between trips.
- `unmeasured_miles` are those that weren't between two full tanks by the quarter's end.
- A purchase is credited in the quarter and region where it was made.
- A purchase is flagged if it's more than its tank had room for. Each leg adds what it could have
  burned at the truck's `worst_mpg`, rounded up to a thousandth, until the whole tank is room. A fill
  that isn't flagged takes its gallons from that. A full fill leaves at most 5% of the tank.
  Idling adds no room, so a long idle can get the next fill flagged.
- Each quarter follows the room from the last full fill before it, as if that went into an empty tank.
- Refrigeration fuel is flagged only if one purchase is over `reefer_tank_gallons`.

Closing
- Each region's amount is rounded once for the whole fleet, with half a cent going away from zero.
- A region needs a rate only if the gallons burned and bought there differ. Until it has one, its
  amounts and the totals are null. Rates don't carry over to the next quarter.
- A close freezes every entry and rate up to the quarter's end, so earlier quarters that have entries
  close first. Closing a quarter again returns the same report.
- `accept_unexplained_miles` is plain digits, with at most one after the point. So `900.00`, `9e2` and
  an empty figure each get a 400, even where a good one would be ignored.
- An open quarter's report uses the borders and tank sizes as they are now.
