# Reviews

## 2027-01-08, at eb66a64
No bug was found.

### What was tried
All of it was against the built program, on Postgres.
- 185 random histories of entries, voids, changes of zone, closes, previews and amendments, compared
  with a separate model in Python. They had many ties, entries a second from a quarter's end, and a
  year's end. About 24,000 reports agreed, with 406 closes and 2,154 amendments among them.
- The starts of eight quarters in each of 598 zones, against Python's zones, to the quarter hour.
- Odd zone names, times, offsets, numbers, text, paths and repeated or unknown JSON names.
- A stranger and a driver on the clerk's routes, repeats with and without a key, and ten copies of one
  amendment at once. Drivers, a close and changes of zone raced across two copies of the server.
- Killing the server during an amendment, breaking the database's checks from psql, and amending
  quarters that the first build had closed.
- 500 trucks with 4.4 million entries in 16 quarters, and a quarter with 900,000 missing legs, amended
  twice. One with exactly a million closed too, though README.md expects a 500 there.

### For the owner to decide
None of these breaks a rule, but each could hurt a user. Times are UTC in 2026, and rates are TX 0.20
and OK 0.19.

1. **Should a request with an unknown query name be refused?** Today the name is ignored, so a clerk
   who only meant to look can file for good. `POST /quarters/2026-Q2/close?preview=true` closed the
   quarter, and a driver's next entry in it was refused. An amendment sent with `?preveiw=true`,
   `?Preview=true` or `?dry_run=true` got a 201 and was filed. An unknown name in a body gets a 400.
2. **May amending an old quarter shut drivers out?** NOTES.md says that their writes wait, but they
   fail after 30 seconds. With 500 trucks and 16 closed quarters of about 275,000 entries, changing one
   rate in the first quarter took 33 s, and previews took 23 and 29 s. All 40 drivers who wrote during
   the 33 s got a 503, and had nothing saved. While they waited, `GET /time_zone` took 29 s too.
3. **Is it right that a zone set after a close doesn't reach that quarter's last evening?** This is the
   open question in NOTES.md. With Q2 closed in UTC and then `America/Chicago` set, a receipt from
   June 30 at 21:00 in Chicago stays in Q3. An amendment to Q2 that adds one from 20:00 gets a 400.
4. **Should `earlier_quarter_open` name the quarter?** One checkpoint that was dated 2016 by mistake
   stopped 2026-Q2 from closing, and the refusal named no quarter, truck or entry.
5. **Should a border that's removed stop amendments to earlier returns?** After TX/OK was removed, a
   change of rate in a closed Q2 was refused with `region_jump`.

The owner has already accepted these gaps. Each was tried, and works as README.md or NOTES.md says.
- A log that began with a partial fill of 150 gallons, and then ran 900 miles, closed with $30.00
  refundable and nothing owed. Only `unmeasured_miles` showed it, and those miles are never taxed.
- A flagged fill of 10,000 gallons for a 200-gallon tank was filed as bought and burned.
- Q3 closed with 100 unexplained gallons and nothing to accept, since their leg had ended in Q2.
- An amendment to Q2 made a purchase in Q3 implausible, and no filed return lists it.
- Ties go by arrival. A fill in OK that arrived before the crossing with the same time and odometer
  left 300 miles unexplained. A partial fill that arrived after its full fill moved 60 gallons from
  TX to OK, and was flagged. After a trip with no miles or time, 900 miles with no trip went to TX.
- A receipt that was sent again a second later counted twice, with no flag. Five refrigeration fills
  of 50 gallons in five minutes weren't flagged either, but 30 gallons after two days' idling were.
- A typo that gave 3,500 miles in a day went to its region, and the next true reading was refused.
- `odometer_backward` told a driver another's reading, to a tenth of a mile.
