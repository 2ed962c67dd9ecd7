// A clerk reads a quarter's report.
import server/db { Tx }
import server/http { Staff }
import server/verbs { Verbs }
import ./access
import ./entries
import ./quarter { Quarter }
import ./rates
import ./regions
import ./report { Report, Review }
import ./trucks { Truck }

pub fn add_routes(edit router: http.Router<Text>) { router.query("GET /quarters/:quarter", draft) }

// Only one truck's log is in memory at a time.
fn draft(clerk: Staff<Text>, edit tx: Tx, quarter: Quarter) -> Report {
  borders = regions.all_borders(edit tx)
  var reviews = List<Review>()
  for truck in tx.all<Truck>("select * from {access.trucks()} order by id") {
    log = entries.log_around(clerk, edit tx, truck.id, quarter)
    reviews.push(report.review(truck, log, borders, quarter))
  }

  report.build(quarter, reviews, rates.list_rates(clerk, edit tx, quarter))
}
