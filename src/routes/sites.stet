// Builders' sites. The plant adds them, since it's the one that knows how long the drive takes.
import error
import json { Json }
import sql { Row }
import server/db { Page, Tx }
import server/http { Created, Staff }
import server/row
import server/verbs { Verbs }
import /src/access { User }
import /src/rules/units { Minutes, Name }
import ./common { Added, Paging }

pub fn add_routes(edit router: http.Router<Text>) {
  router.change("POST /sites", add_site)
  router.query("GET /sites", list_sites)
}

data NewSite is Json { builder_id: Int, name: Name, travel_minutes: Minutes }

fn add_site(staff: Staff<Text>, edit tx: Tx, new: NewSite) -> Created<Added> {
  _ = error.found(tx.find<Added>(access.builders_for_staff(staff), new.builder_id))
  Created(row.required(tx.execute_one<Added>("""
    insert into {access.sites_for_staff(staff)} (builder_id, name, travel_minutes)
    values ({new.builder_id}, {new.name}, {new.travel_minutes}) returning *
    """)))
}

pub data Site is Json, Row { id: Int, builder_id: Int, name: Text, travel_minutes: Minutes }

fn list_sites(user: User, edit tx: Tx, paging: Paging) -> Page<Site> {
  tx.page<Site>(user.sites(), "id", paging.page())
}
