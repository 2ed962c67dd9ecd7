// Each region's tax on a gallon, which a clerk supplies for each quarter.
import error
import json { Json }
import sql { Row }
import server/db { Tx }
import server/http { Staff }
import server/verbs { Verbs }
import ./access { Clerk, Login }
import ./books { Scope }
import ./quarter { Quarter }
import ./regions { Code }
import ./units { TaxRate }
import ./writes

pub fn add_routes(edit router: http.Router<Login>) {
  router.query("GET /quarters/:quarter/rates", list_rates)
  writes.add(edit router, "PUT /quarters/:quarter/rates/:region", put_rate, :for_writing)
}

data NewRate is Json { per_gallon: TaxRate }

fn put_rate(clerk: Clerk, edit tx: Tx, quarter: Quarter, region: Code, new: NewRate) {
  set(clerk, edit tx, :open_quarters, quarter, region, new.per_gallon)
}

pub fn set(
  clerk: Clerk,
  edit tx: Tx,
  scope: Scope,
  quarter: Quarter,
  region: Code,
  per_gallon: TaxRate,
) {
  if not regions.exists(edit tx, region) { fail error.not_found() }
  scope.check_rates(edit tx, quarter)
  tx.execute("""
    insert into {access.rates_to_edit(clerk)} (quarter, region, per_gallon)
    values ({quarter}, {region}, {per_gallon})
    on conflict (quarter, region) do update set per_gallon = excluded.per_gallon
    """)
}

data Rate is Row { region: Code, per_gallon: TaxRate }

pub fn list_rates(clerk: Staff<Login>, edit tx: Tx, quarter: Quarter) -> Map<Code, TaxRate> {
  rates = tx.all<Rate>(
    "select region, per_gallon from {access.rates(clerk)} where quarter = {quarter} order by region"
  )
  Map.of(rates, rate => (rate.region, rate.per_gallon))
}
