// The plant's tariff. The newest row is the one in force, and orders refer to the older ones.
import error
import sql { Row }
import server/db { Tx }
import server/http { SignedIn, Staff }
import server/verbs { Verbs }
import /src/access
import /src/rules/tariff { Tariff }

pub fn add_routes(edit router: http.Router<Text>) {
  router.change("PUT /tariff", set_tariff)
  router.query("GET /tariff", show_tariff)
}

fn set_tariff(staff: Staff<Text>, edit tx: Tx, new: Tariff) {
  tx.insert(access.tariffs_for_staff(staff), new)
}

fn show_tariff(_: SignedIn<Text>, edit tx: Tx) -> Tariff { current(edit tx).tariff }

pub data TariffRow is Row { id: Int, tariff: Tariff }

pub fn current(edit tx: Tx) -> TariffRow {
  tx.one<TariffRow>("select * from {access.tariffs()} order by id desc limit 1")
    else fail error.conflict("The plant hasn't set its tariff yet.", code: "no_tariff")
}
