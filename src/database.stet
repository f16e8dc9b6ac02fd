// The tables. `stet test` checks every statement in the program against them.
import server/db
import server/idempotency_sql

pub type Migrations {}

// At startup the server runs any of these that it hasn't run before. To change a table, add a step
// at the end, and never edit one that has run. For a rule that spans rows, such as a total, add a
// step from server/db_rules (`stet doc SQL-RULES.checked`).
pub Migrations is db.Schema {
  steps = [
    // Another app has another id, so neither starts on the other's database. Only change it if you
    // copy this project to begin a new app.
    db.app_id("f61bbeae2422a294"),
    idempotency_sql.create_table,
    db.step(
      "create_account",
      """
        create table account (
          id bigserial primary key,
          name text not null,
          role text not null check (role in ('observer', 'officer', 'hydrologist', 'admin')),
          token_hash bytea unique);
        insert into account (name, role) values ('admin', 'admin')
        """,
    ),
    db.step(
      "create_catchment",
      """
        create table catchment (
          id bigserial primary key,
          name text not null,
          area_km2 numeric(8, 2) not null check (area_km2 between 0.01 and 100000),
          runoff_share numeric(4, 3) not null check (runoff_share between 0 and 1),
          downstream_id bigint references catchment deferrable initially deferred,
          travel_hours integer check (travel_hours between 1 and 336),
          check ((downstream_id is null) = (travel_hours is null)));
        create index catchment_by_downstream on catchment (downstream_id)
        """,
    ),
    db.step(
      "create_reading",
      """
        create table assignment (
          observer_id bigint not null references account,
          catchment_id bigint not null references catchment on delete cascade,
          primary key (observer_id, catchment_id));
        create table reading (
          catchment_id bigint not null references catchment on delete cascade,
          hour_ending timestamptz not null,
          mm numeric(5, 1) not null check (mm between 0 and 1000),
          reported_by bigint not null references account,
          primary key (catchment_id, hour_ending))
        """,
    ),
    db.step(
      "create_space_figure",
      """
        create table space_figure (
          catchment_id bigint not null references catchment on delete cascade,
          as_of timestamptz not null,
          space_m3 bigint not null check (space_m3 >= 0),
          primary key (catchment_id, as_of))
        """,
    ),
    db.step(
      "create_town",
      """
        create table district (id bigserial primary key, name text not null unique);
        alter table account
          add column district_id bigint references district,
          add check ((role = 'officer') = (district_id is not null));
        create table town (
          id bigserial primary key,
          name text not null,
          district_id bigint not null references district,
          catchment_id bigint not null references catchment,
          level_m3_per_hour bigint not null check (level_m3_per_hour >= 0));
        create index town_by_district on town (district_id, id);
        create index town_by_catchment on town (catchment_id)
        """,
    ),
    db.step(
      "add_surge_threshold",
      """
        alter table catchment add column surge_above_m3_per_hour bigint not null default 0
          check (surge_above_m3_per_hour >= 0)
        """,
    ),
    db.step("clear_first_admins_token", "update account set token_hash = null where id = 1"),
    db.step(
      "create_release",
      """
        create table release (
          catchment_id bigint not null references catchment on delete cascade,
          hour timestamptz not null,
          m3 bigint not null check (m3 between 1 and 1000000000),
          primary key (catchment_id, hour))
        """,
    ),
  ]
}
