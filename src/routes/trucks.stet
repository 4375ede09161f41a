// The plant's trucks.
import error
import json { Json }
import sql { Row }
import server/db { Page, Tx }
import server/http { Created, Staff }
import server/verbs { Verbs }
import /src/access
import /src/rules/units { LoadSize, Name }
import ./common { Added, Paging }

pub fn add_routes(edit router: http.Router<Text>) {
  router.change("POST /trucks", add_truck)
  router.query("GET /trucks", list_trucks)
}

data NewTruck is Json { name: Name, capacity: LoadSize }

fn add_truck(staff: Staff<Text>, edit tx: Tx, new: NewTruck) -> Created<Added> {
  Created(
    tx.execute_one<Added>("""
      insert into {access.trucks_for_staff(staff)} (name, capacity) values ({new.name}, {new.capacity})
      on conflict (name) do nothing returning *
      """)
      else fail error.conflict("A truck has that name already.", code: "name_taken")
  )
}

pub data Truck is Json, Row { id: Int, name: Text, capacity: LoadSize }

fn list_trucks(staff: Staff<Text>, edit tx: Tx, paging: Paging) -> Page<Truck> {
  tx.page<Truck>(access.trucks_for_staff(staff), "id", paging.page())
}
