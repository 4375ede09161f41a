// The mixes that the plant sells.
import error
import json { Json }
import sql { Row }
import server/db { Page, Tx }
import server/http { Created, SignedIn, Staff }
import server/verbs { Verbs }
import /src/access
import /src/rules/grade { Grade }
import /src/rules/units { Name, Price }
import ./common { Added, Paging }

pub fn add_routes(edit router: http.Router<Text>) {
  router.change("POST /mixes", add_mix)
  router.query("GET /mixes", list_mixes)
  router.change("PUT /mixes/:id/price", set_price)
}

data NewMix is Json { name: Name, price: Price, grade: Grade }

fn add_mix(staff: Staff<Text>, edit tx: Tx, new: NewMix) -> Created<Added> {
  grade = new.grade
  Created(
    tx.execute_one<Added>("""
      insert into {access.mixes_for_staff(staff)}
        (name, price, strength_mpa, exposure_class, slump_class, aggregate_mm, life_minutes)
      values ({new.name}, {new.price}, {grade.strength_mpa}, {grade.exposure_class},
        {grade.slump_class}, {grade.aggregate_mm}, {grade.life_minutes})
      on conflict (name) do nothing returning *
      """)
      else fail error.conflict("A mix has that name already.", code: "name_taken")
  )
}

pub data Mix is Json, Row { id: Int, name: Text, price: Price, grade: Grade }

fn list_mixes(_: SignedIn<Text>, edit tx: Tx, paging: Paging) -> Page<Mix> {
  tx.page<Mix>(access.mixes(), "id", paging.page())
}

data NewPrice is Json { price: Price }

// Only the price can change. Concrete of another grade is another mix.
fn set_price(staff: Staff<Text>, edit tx: Tx, id: Int, new: NewPrice) {
  tx.must_change("update {access.mixes_for_staff(staff)} set price = {new.price} where id = {id}")
}
