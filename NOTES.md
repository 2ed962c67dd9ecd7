# Notes

## Open questions
The spec is silent on these. Each has the answer that the program gives today.

- **Which quarter gets a tank that's burned across the quarter's end?** The one with the full fill
  that measures it. Its fuel still goes to the regions where the miles were driven, but at the later
  quarter's rates. So a parked or sold truck never holds up a return.
- **Who is owed tax on fuel burned over unexplained miles?** Nobody, until the missing readings are
  entered. The report shows that fuel apart, and it doesn't stop a close unless the leg is a jump.
  Nor is tax worked out for miles before a truck's first full tank, so start each log with one.
- **Does an implausible purchase count?** Yes, as bought and as burned, until someone voids it. It
  doesn't stop a close.
- **Is the tax on refrigeration fuel refunded?** Not here. The report gives its gallons by region,
  for a separate claim.
- **Can a closed quarter be amended?** No. A receipt that turns up after the close is refused.
- **Whose midnight ends a quarter?** UTC's.

## Rules that must always hold
1. No mile is lost or invented: regional miles plus unexplained miles equal the odometer difference
   exactly.
2. No fuel is lost or invented: the fuel that's assigned equals the fuel that was consumed.
3. A partial fill is never treated as a full tank.
4. Refrigeration fuel never counts as the truck's fuel.
5. A quarter can't close while a trip jumps between regions that share no border.
6. A purchase that couldn't fit the tank is flagged.
7. Once a quarter is closed, its figures never change.
