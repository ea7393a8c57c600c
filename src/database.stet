// The tables.
import server/db
import server/db_rules
import server/idempotency_sql

pub type Migrations {}

// At startup the server runs any of these that it hasn't run before. To change a table, add a step
// at the end, and never edit one that has run.
pub Migrations is db.Schema {
  steps = [
    db.app_id("68b16176b966fdcd"),
    idempotency_sql.create_table,
    db.step(
      "create_leg",
      """
        create table leg (
          id bigserial primary key,
          name text not null,
          name_key text not null unique,
          kind text not null check (kind in ('depot', 'carrier')))
        """,
    ),
    db.step(
      "create_account",
      """
        create table account (
          id bigserial primary key,
          name text not null,
          role text not null check (role in ('packer', 'handler', 'event_staff', 'manager')),
          leg_id bigint references leg,
          token_hash bytea unique,
          constraint handlers_have_a_leg check ((role = 'handler') = (leg_id is not null)));
        insert into account (name, role) values ('admin', 'manager')
        """,
    ),
    db.step(
      "create_shipment",
      """
        create table shipment (
          id bigserial primary key,
          reference text not null unique,
          sent integer not null check (sent between 1 and 1000000),
          packed_by bigint not null references account,
          packed_at timestamptz not null default now(),
          arrived integer check (arrived between 0 and 1000000),
          received_by bigint references account,
          arrived_at timestamptz,
          constraint arrival_is_whole check (num_nulls(arrived, received_by, arrived_at) in (0, 3)))
        """,
    ),
    db.step(
      "create_stop",
      """
        create table stop (
          id bigserial primary key,
          shipment_id bigint not null references shipment,
          leg_id bigint not null references leg,
          taken_at timestamptz not null,
          recorded_by bigint not null references account,
          counted integer check (counted between 0 and 1000000),
          counted_by bigint references account,
          constraint count_is_whole check ((counted is null) = (counted_by is null)));
        create index stop_on_route on stop (shipment_id, taken_at, id)
        """,
    ),
    db_rules.always(
      "counts_never_rise",
      "shipment",
      """
        coalesce(arrived, 0) <= sent
        and not exists (
          select 1 from stop where stop.shipment_id = shipment.id
            and stop.counted not between coalesce(shipment.arrived, 0) and shipment.sent)
        and not exists (
          select 1 from stop earlier, stop later
          where earlier.shipment_id = shipment.id and later.shipment_id = shipment.id
            and (earlier.taken_at, earlier.id) < (later.taken_at, later.id)
            and earlier.counted < later.counted)
        """,
    ),
    db_rules.always(
      "counts_on_the_way_never_rise",
      "shipment",
      """
        coalesce(arrived, 0) <= sent
        and not exists (
          select 1 from stop where stop.shipment_id = shipment.id and stop.counted > shipment.sent)
        and not exists (
          select 1 from stop earlier, stop later
          where earlier.shipment_id = shipment.id and later.shipment_id = shipment.id
            and (earlier.taken_at, earlier.id) < (later.taken_at, later.id)
            and earlier.counted < later.counted)
        """,
    ),

    // An older build would take a disputed count at its word, and report a loss that never was.
    db_rules.drop("counts_never_rise").block_rollback(),
    db.step(
      "add_plan",
      "alter table shipment add plan bigint[] check (cardinality(plan) between 1 and 50)",
    ),
  ]
}
