// Builders' sites. The plant adds them, since it's the one that knows how long the drive takes.
import error
import json { Json }
import sql { Row }
import server/db { Page, Tx }
import server/http { Created, Staff }
import server/row
import server/verbs { Verbs }
import /src/access { User }
import /src/rules/order { Order }
import /src/rules/units { Minutes, Name }
import ./common { Added, Paging }

pub fn add_routes(edit router: http.Router<Text>) {
  router.change("POST /sites", add_site)
  router.query("GET /sites", list_sites)
  router.change("PUT /sites/:id/travel/:other_id", set_travel)
}

data NewSite is Json { builder_id: Int, name: Name, travel_minutes: Minutes }

fn add_site(staff: Staff<Text>, edit tx: Tx, new: NewSite) -> Created<Added> {
  _ = error.found(tx.find<Added>(access.builders_for_staff(staff), new.builder_id))
  Created(row.required(tx.execute_one<Added>("""
    insert into {access.sites_for_staff(staff)} (builder_id, name, travel_minutes)
    values ({new.builder_id}, {new.name}, {new.travel_minutes}) returning *
    """)))
}

pub data Site is Json, Row { id: Int, builder_id: Int, name: Text, travel_minutes: Minutes }

fn list_sites(user: User, edit tx: Tx, paging: Paging) -> Page<Site> {
  tx.page<Site>(user.sites(), "id", paging.page())
}

data Travel is Json { travel_minutes: Minutes }

// The drive between two sites, which is the same both ways.
fn set_travel(staff: Staff<Text>, edit tx: Tx, id: Int, other_id: Int, new: Travel) {
  error.check(id != other_id, "Name two different sites.")
  for site_id in [id, other_id] {
    _ = error.found(tx.find<Site>(access.sites_for_staff(staff), site_id))
  }

  tx.execute("""
    insert into {access.drives_for_staff(staff)} (low_site_id, high_site_id, travel_minutes)
    values ({min(id, other_id)}, {max(id, other_id)}, {new.travel_minutes})
    on conflict (low_site_id, high_site_id) do update set travel_minutes = excluded.travel_minutes
    """)
}

pub fn travel_between(edit tx: Tx, staff: Staff<Text>, from: Order, to: Order) -> Duration {
  claim if succeeds { Order.travel_to(from, to, _) returned result }

  from.travel_to(to, find_travel(edit tx, staff, from.site_id, to.site_id))
}

// What `set_travel` saved for these sites, if anything.
fn find_travel(edit tx: Tx, staff: Staff<Text>, id: Int, other_id: Int) -> Minutes? {
  if id == other_id { return none }
  tx.one<Minutes>("""
    select travel_minutes from {access.drives_for_staff(staff)}
    where low_site_id = {min(id, other_id)} and high_site_id = {max(id, other_id)}
    """)
}
