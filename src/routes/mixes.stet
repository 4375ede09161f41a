// The mixes that the plant sells.
import error
import json { Json }
import server/db { Tx }
import server/http { Created, Staff }
import server/verbs { Verbs }
import /src/access
import /src/rules/grade { Grade }
import /src/rules/units { Name, Price }
import ./common { Added }

pub fn add_routes(edit router: http.Router<Text>) { router.change("POST /mixes", add_mix) }

data NewMix is Json { name: Name, price: Price, grade: Grade }

fn add_mix(staff: Staff<Text>, edit tx: Tx, new: NewMix) -> Created<Added> {
  grade = new.grade
  Created(
    tx.execute_one<Added>("""
      insert into {access.mixes_for_staff(staff)}
        (name, price, strength_mpa, exposure_class, slump_class, aggregate_mm, life_minutes)
      values ({new.name}, {new.price}, {grade.strength_mpa}, {grade.exposure_class},
        {grade.slump_class}, {grade.aggregate_mm}, {grade.life_minutes})
      on conflict (name) do nothing returning *
      """)
      else fail error.conflict("A mix has that name already.", code: "name_taken")
  )
}
