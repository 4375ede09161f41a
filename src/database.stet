// The tables. `stet test` checks every statement in the program against them.
import server/db
import server/db_rules
import server/idempotency_sql

pub type Migrations {}

// At startup the server runs any of these that it hasn't run before. To change a table, add a step
// at the end, and never edit one that has run. For a rule that spans rows, such as a total, add a
// step from server/db_rules (`stet doc SQL-RULES.checked`).
pub Migrations is db.Schema {
  steps = [
    // Another app has another id, so neither starts on the other's database. Only change it if you
    // copy this project to begin a new app.
    db.app_id("55888a34c986f3aa"),
    idempotency_sql.create_table,
    db.step(
      "create_builder",
      "create table builder (id bigserial primary key, name text not null)",
    ),
    db.step(
      "create_account",
      """
        create table account (
          id bigserial primary key,
          name text not null,
          role text not null,
          builder_id bigint references builder,
          token_hash bytea unique,
          constraint only_plant_has_no_builder check ((role = 'plant') = (builder_id is null)));
        insert into account (name, role) values ('admin', 'plant')
        """,
    ),
    db.step(
      "create_mix",
      """
        create table mix (
          id bigserial primary key,
          name text not null unique,
          price numeric(10, 2) not null,
          strength_mpa bigint not null,
          exposure_class text not null,
          slump_class text not null,
          aggregate_mm bigint not null,
          life_minutes bigint not null)
        """,
    ),
    db.step(
      "create_site",
      """
        create table site (
          id bigserial primary key,
          builder_id bigint not null references builder,
          name text not null,
          travel_minutes bigint not null,
          unique (builder_id, id))
        """,
    ),
    db.step(
      "create_tariff",
      """
        create table tariff (
          id bigserial primary key,
          minimum_load numeric(7, 2) not null,
          small_load_fee numeric(10, 2) not null,
          free_minutes bigint not null,
          waiting_per_minute numeric(10, 2) not null)
        """,
    ),
    db.step(
      "create_truck",
      """
        create table truck (
          id bigserial primary key,
          name text not null unique,
          capacity numeric(5, 2) not null)
        """,
    ),
    db.step(
      "create_order",
      """
        create table pour_order (
          id bigserial primary key,
          builder_id bigint not null,
          site_id bigint not null,
          mix_id bigint not null references mix,
          tariff_id bigint not null references tariff,
          price numeric(10, 2) not null,
          rate numeric(6, 2) not null,
          quantity numeric(7, 2) not null,
          is_final boolean not null,
          starts_at timestamptz not null,
          foreign key (builder_id, site_id) references site (builder_id, id));
        create index order_by_builder on pour_order (builder_id, id)
        """,
    ),
    db.step(
      "create_ticket",
      """
        create table ticket (
          order_id bigint not null references pour_order,
          number bigint not null,
          truck_id bigint not null references truck,
          mix_id bigint not null references mix,
          volume numeric(5, 2) not null check (volume > 0),
          batched_at timestamptz not null,
          expires_at timestamptz not null,
          expected_at timestamptz not null,
          due_at timestamptz not null,
          primary key (order_id, number));
        create unique index one_load_at_a_time on ticket (truck_id)
        """,
    ),
    db.step(
      "add_outcomes",
      """
        alter table ticket
          add poured numeric(5, 2) check (poured between 0 and volume),
          add reason text,
          add arrived_at timestamptz,
          add finished_at timestamptz;
        drop index one_load_at_a_time;
        create unique index one_load_at_a_time on ticket (truck_id) where poured is null
        """,
    ),
    db.step(
      "add_small_load_fees",
      """
        alter table pour_order add is_making_up boolean not null default false;
        alter table ticket add has_small_load_fee boolean not null default false
        """,
    ),
    db.step(
      "add_diversions",
      """
        create table drive (
          low_site_id bigint not null references site,
          high_site_id bigint not null references site,
          travel_minutes bigint not null,
          primary key (low_site_id, high_site_id),
          check (low_site_id < high_site_id));
        alter table ticket
          add trip bigserial,
          add source_order_id bigint,
          add source_number bigint,
          add diverted numeric(5, 2) not null default 0,
          add constraint diverted_once unique (source_order_id, source_number),
          add constraint diverted_is_left_over check (diverted <= volume - coalesce(poured, volume)),
          add foreign key (source_order_id, source_number) references ticket;
        create index ticket_by_truck on ticket (truck_id, trip)
        """,
    ),
    db.step(
      "create_invoice",
      """
        create table invoice (
          order_id bigint primary key references pour_order,
          invoiced_at timestamptz not null,
          bill jsonb not null);
        alter table pour_order add is_invoiced boolean not null default false;
        create index order_not_invoiced on pour_order (builder_id) where not is_invoiced
        """,
    ),

    // These repeat the main rules, for a route or a script that goes around rules/.
    db_rules.on_insert(
      "never_batched_twice",
      "ticket",
      """
        (select sum(coalesce(t.poured, t.volume)) from ticket t where t.order_id = new.order_id)
          <= (select o.quantity from pour_order o where o.id = new.order_id)
        """,
    ),
    db_rules.on_insert(
      "mix_suits_order",
      "ticket",
      """
        exists (
          select from pour_order o join mix ordered on ordered.id = o.mix_id, mix sent
          where o.id = new.order_id and sent.id = new.mix_id
            and sent.strength_mpa >= ordered.strength_mpa
            and (sent.exposure_class, sent.slump_class, sent.aggregate_mm)
              = (ordered.exposure_class, ordered.slump_class, ordered.aggregate_mm))
        """,
    ),
    db_rules.on_insert(
      "poured_while_fresh",
      "ticket",
      """
        extract(epoch from new.expires_at - new.due_at)
          * (select o.rate from pour_order o where o.id = new.order_id) >= new.volume * 3600
        """,
    ),
    db_rules.always(
      "sold_once",
      "ticket",
      """
        diverted = (
          select coalesce(sum(t.volume), 0) from ticket t
          where t.source_order_id = ticket.order_id and t.source_number = ticket.number
            and t.mix_id = ticket.mix_id and t.expires_at = ticket.expires_at)
        """,
    ),
    db_rules.on_update("invoiced_order_is_final", "pour_order", "not old.is_invoiced"),
    db_rules.on_update("invoice_is_final", "invoice", "false"),
    db_rules.on_delete("invoice_is_kept", "invoice", "false"),
    db.step(
      "create_correction",
      """
        create table correction (
          order_id bigint not null references pour_order,
          ticket_number bigint not null,
          number bigint not null,
          side text not null,
          note text not null,
          poured numeric(5, 2) not null,
          reason text,
          arrived_at timestamptz,
          finished_at timestamptz,
          was_poured numeric(5, 2) not null,
          was_reason text,
          was_arrived_at timestamptz,
          was_finished_at timestamptz,
          status text not null,
          proposed_by text not null,
          proposed_at timestamptz not null,
          answered_by text,
          answered_at timestamptz,
          primary key (order_id, ticket_number, number),
          foreign key (order_id, ticket_number) references ticket);
        create unique index one_open_correction on correction (order_id, ticket_number)
          where status = 'open'
        """,
    ),
    db.step("add_taken_off", "alter table ticket add taken_off numeric(5, 2) not null default 0"),
    db_rules.on_update(
      "record_changes_as_agreed",
      "ticket",
      """
        old.poured is null
          or (new.poured, new.reason, new.arrived_at, new.finished_at)
            is not distinct from (old.poured, old.reason, old.arrived_at, old.finished_at)
          or exists (
            select from correction c
            where c.order_id = new.order_id and c.ticket_number = new.number
              and c.number = (
                select max(a.number) from correction a
                where a.order_id = new.order_id and a.ticket_number = new.number
                  and a.status = 'accepted')
              and (c.was_poured, c.was_reason, c.was_arrived_at, c.was_finished_at)
                is not distinct from (old.poured, old.reason, old.arrived_at, old.finished_at)
              and (c.poured, c.reason, c.arrived_at, c.finished_at)
                is not distinct from (new.poured, new.reason, new.arrived_at, new.finished_at))
        """,
    ),
    db_rules.on_update("answer_is_final", "correction", "old.status = 'open'"),
    db_rules.on_delete("correction_is_kept", "correction", "false"),

    // An older build would put a cancelled ticket back on the road, so it must not start.
    db.step(
      "add_cancellations",
      """
        alter table ticket
          add is_cancelled boolean not null default false,
          add covers_shortfall boolean not null default false;
        drop index one_load_at_a_time;
        create unique index one_load_at_a_time on ticket (truck_id)
          where poured is null and not is_cancelled
        """,
    ).block_rollback(),
    db_rules.on_insert(
      "never_batched_twice_unless_cancelled",
      "ticket",
      """
        (select sum(coalesce(t.poured, t.volume)) from ticket t
          where t.order_id = new.order_id and not t.is_cancelled)
          <= (select o.quantity from pour_order o where o.id = new.order_id)
        """,
    ),
    db_rules.drop("never_batched_twice"),

    // Nothing says whether these made up a shortfall, so the builder has the benefit of the doubt.
    db.step(
      "fill_covers_shortfall",
      """
        update ticket set covers_shortfall = true
        where poured is null and number > 1 and not has_small_load_fee
        """,
    ),
    db.step(
      "add_cancelled_is_unused",
      """
        alter table ticket add constraint cancelled_is_unused
          check (not is_cancelled or (poured is null and source_order_id is null))
        """,
    ),
    db_rules.on_update("cancelling_is_final", "ticket", "new.is_cancelled or not old.is_cancelled"),
  ]
}
