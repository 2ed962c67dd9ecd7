// The fleet. A clerk registers each truck with the size of its tanks.
import error
import json { Json }
import sql { Row }
import server/db { Page, Tx }
import server/http { Created, SignedIn }
import server/owned
import server/row_ids { Id }
import server/verbs { Verbs }
import ./access { Clerk, Login, Trucks }
import ./units { Capacity, WorstMpg }
import ./writes

pub fn add_routes(edit router: http.Router<Login>) {
  router.read("GET /trucks", list_trucks)
  writes.add(edit router, "POST /trucks", add_truck)
  writes.add(edit router, "PATCH /trucks/:id", change_truck)
}

type Unit = Text where 1 <= it.char_count() <= 40
type TankSize = Capacity where it > 0

pub data Truck is Json, Row {
  id: Id<Trucks>,
  unit: Unit,
  tank_gallons: TankSize,
  reefer_tank_gallons: Capacity,
  worst_mpg: WorstMpg,
}

data Details is Json, Row {
  unit: Unit,
  tank_gallons: TankSize,             // All of the tractor's tanks together.
  reefer_tank_gallons: Capacity = 0,  // The largest refrigeration tank that it pulls.
  worst_mpg: WorstMpg = 3,            // The thirstiest that it could plausibly run.
}

fn list_trucks(_: SignedIn<Login>, paging: owned.Wanted<100>) -> Page<Truck> {
  db.page<Truck>(access.trucks(), "id", paging.page())
}

fn add_truck(clerk: Clerk, edit tx: Tx, new: Details) -> Created<Truck> {
  added = tx.execute_one<Truck>("""
    insert into {access.trucks_to_edit(clerk)} (unit, tank_gallons, reefer_tank_gallons, worst_mpg)
    values ({new.unit}, {new.tank_gallons}, {new.reefer_tank_gallons}, {new.worst_mpg})
    on conflict (unit) do nothing returning *
    """)
  Created(added else fail unit_taken())
}

fn unit_taken() -> error.Error {
  error.conflict("another truck has that unit", code: "unit_taken")
}

data Editable is Row { id: Int, details: Details }

fn change_truck(clerk: Clerk, edit tx: Tx, id: Int, patch: http.Patch<Details>) -> Truck {
  trucks = access.trucks_to_edit(clerk)
  current = error.found(tx.find_for_update<Editable>(trucks, id))
  changed = Editable { id, details: patch.applied_to(current.details) }
  tx.savepoint(
    same => same.save(trucks, current, changed)
  ) catch error.Error { cause: :duplicate(_), .. } {
    fail unit_taken()
  }

  error.found(tx.find<Truck>(trucks, id))
}
