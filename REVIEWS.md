# Reviews

## 2027-01-08, at eb66a64
No bug was found.

### What was tried
All of it was against the built program, on Postgres.
- 185 random histories of entries, voids, changes of zone, closes, previews and amendments, compared
  with a separate model in Python. They had many ties, entries a second from a quarter's end, and a
  year's end. About 24,000 reports agreed, with 406 closes and 2,154 amendments among them.
- The starts of eight quarters in each of 598 zones, against Python's zones, to the quarter hour.
- Odd zone names, times, offsets, numbers, text, paths and repeated or unknown JSON names.
- A stranger and a driver on the clerk's routes, repeats with and without a key, and ten copies of one
  amendment at once. Drivers, a close and changes of zone raced across two copies of the server.
- Killing the server during an amendment, breaking the database's checks from psql, and amending
  quarters that the first build had closed.
- 500 trucks with 4.4 million entries in 16 quarters, and a quarter with 900,000 missing legs, amended
  twice. One with exactly a million closed too, though README.md expects a 500 there.

### For the owner to decide
None of these breaks a rule, but each could hurt a user. Times are UTC in 2026, and rates are TX 0.20
and OK 0.19.

1. **Should a request with an unknown query name be refused?** Today the name is ignored, so a clerk
   who only meant to look can file for good. `POST /quarters/2026-Q2/close?preview=true` closed the
   quarter, and a driver's next entry in it was refused. An amendment sent with `?preveiw=true`,
   `?Preview=true` or `?dry_run=true` got a 201 and was filed. An unknown name in a body gets a 400.
2. **May amending an old quarter shut drivers out?** NOTES.md says that their writes wait, but they
   fail after 30 seconds. With 500 trucks and 16 closed quarters of about 275,000 entries, changing one
   rate in the first quarter took 33 s, and previews took 23 and 29 s. All 40 drivers who wrote during
   the 33 s got a 503, and had nothing saved. While they waited, `GET /time_zone` took 29 s too.
3. **Is it right that a zone set after a close doesn't reach that quarter's last evening?** This is the
   open question in NOTES.md. With Q2 closed in UTC and then `America/Chicago` set, a receipt from
   June 30 at 21:00 in Chicago stays in Q3. An amendment to Q2 that adds one from 20:00 gets a 400.
4. **Should `earlier_quarter_open` name the quarter?** One checkpoint that was dated 2016 by mistake
   stopped 2026-Q2 from closing, and the refusal named no quarter, truck or entry.
5. **Should a border that's removed stop amendments to earlier returns?** After TX/OK was removed, a
   change of rate in a closed Q2 was refused with `region_jump`.

The owner has already accepted these gaps. Each was tried, and works as README.md or NOTES.md says.
- A log that began with a partial fill of 150 gallons, and then ran 900 miles, closed with $30.00
  refundable and nothing owed. Only `unmeasured_miles` showed it, and those miles are never taxed.
- A flagged fill of 10,000 gallons for a 200-gallon tank was filed as bought and burned.
- Q3 closed with 100 unexplained gallons and nothing to accept, since their leg had ended in Q2.
- An amendment to Q2 made a purchase in Q3 implausible, and no filed return lists it.
- Ties go by arrival. A fill in OK that arrived before the crossing with the same time and odometer
  left 300 miles unexplained. A partial fill that arrived after its full fill moved 60 gallons from
  TX to OK, and was flagged. After a trip with no miles or time, 900 miles with no trip went to TX.
- A receipt that was sent again a second later counted twice, with no flag. Five refrigeration fills
  of 50 gallons in five minutes weren't flagged either, but 30 gallons after two days' idling were.
- A typo that gave 3,500 miles in a day went to its region, and the next true reading was refused.
- `odometer_backward` told a driver another's reading, to a tenth of a mile.

## 2027-01-08, second review, at 85f00a0
One bug was found.

### Bug: a border can be left open one way only, and a quarter then closes over it
- **Input.** TX and ME have a border, entered by mistake. Send `PUT /borders/TX/ME` again and
  `DELETE /borders/TX/ME` at the same time. It's a race, so it may take several tries: with two clerks
  on one server, it happened in 17 of 500. Then log a `full_fill` of 100 gallons in ME at odometer 1000,
  a `border` from ME to TX at 1100 and a `full_fill` of 100 in TX at 1600, all on May 1, 2026. Close Q2,
  with rates of TX 0.20 and ME 0.30.
- **The right answer.** The border is there in both directions or in neither, since README.md says
  that these routes add and remove "a border, in both directions". If it's gone, the close is refused
  with `region_jump`, by SPEC.md and rule 5. If it stays, a crossing from TX to ME is no jump.
- **What happened.** Both requests got a 204. `GET /regions` then gave TX as ME's neighbor, but not ME
  as TX's. Q2 closed with $28.33 refundable, yet a crossing from TX to ME in July stopped Q3 with
  `region_jump`. A second `DELETE` cleared it.

### What was tried
All of it was against the built program, on Postgres, and only the first line found a bug.
- Clerks racing on borders, replacing each other's tokens, and replacing their own four times at once.
- Paging through 400 entries with ties and microseconds, as a driver and a clerk, and through 230
  amended returns, whose changes added up. Another caller's `after`, and another's idempotency key.
- `PATCH /trucks/:id` with nulls and edge values, region codes such as `NULL` and `1E5`, times a
  nanosecond before a quarter's end, spellings of `preview`, and the quarters 1970-Q1 and 9998-Q4.
- 18,576 quarter ends in 598 zones, to the microsecond, with every one from 1970 to 2040 that's within
  three days of a clock change. They matched Python's, apart from dates after 2026 in eleven Canadian
  and Moroccan names. Python's rules (2025b) are older than the program's (2026f).
- A dump and restore, and a database whose defaults were serializable, another zone and another date style.
- Cutting the database connection during an amendment, and hanging up on one and retrying it.
- Three reports of 900,000 missing legs at once, a close and an amendment, while eight drivers wrote.
  All 2,764 of their writes were saved.
- One truck with 2.1 million entries over four years, also with no full fill. No report took over 5 s.

### For the owner to decide
These follow on from the five questions above.

6. **Should a retry after a day file an amendment again?** NOTES.md says that a retry with the same
   `idempotency-key` files nothing more, but a key lasts 24 hours. One amendment set TX to 0.25, and a
   second put it back to 0.20. With the first one's key aged by 25 hours in the database, its retry got
   a 201, filed a third return, and set 0.25 again.
7. **Should removing a border wait for a close, as setting the zone does?** `DELETE /borders/TX/OK` got
   its 204 during a close of 500 trucks, before anything was filed. About a second later, the quarter
   closed with 350,000 crossings of that border and no jump, as if the close had come first.
8. **Should one amendment be able to correct two closed quarters?** A trip from TX through OK to KS on
   June 30, and back on July 1, was logged on the wrong truck. Voiding either quarter's two crossings
   was refused with `region_jump`, and voiding all four got a 400. It took three amendments, which
   filed two returns that were known to be wrong, with 300 and 600 unexplained miles accepted.
9. **Should a close refuse a body?** As with the query in question 1, `POST /quarters/2026-Q2/close`
   with the body `{"preview":true}` closed the quarter for good.
