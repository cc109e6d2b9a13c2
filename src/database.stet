// The tables, and how accounts are kept in them.
import server/db
import server/idempotency_sql
import server/jobs_sql
import server/members
import server/members_sql
import server/session_sql

pub const accounts: members_sql.Accounts = members_sql.Accounts {
  options: members.Options { names: :emails },
}

pub type Migrations {}

// At startup the server runs any of these that it hasn't run before. To change a table, add a step
// at the end, and never edit one that has run.
pub Migrations is db.Schema {
  steps = [
    db.app_id("f471af7abdc34ed3"),
    members_sql.create_table,
    session_sql.create_table,
    idempotency_sql.create_table,
    jobs_sql.create_calls_table,
    members_sql.create_reset_table,
    db.step(
      "create_manhole",
      """
        create table manhole (
          code text collate "C" primary key,
          rim_mm bigint not null,
          invert_mm bigint not null,
          area_m2 bigint not null check (area_m2 >= 0),
          constraint invert_not_above_rim check (invert_mm <= rim_mm))
        """,
    ),
    db.step(
      "create_minimum_grade",
      """
        create table minimum_grade (
          is_only_row boolean primary key default true check (is_only_row),
          permille numeric(8, 4) not null check (permille between 0 and 1000));
        insert into minimum_grade (permille) values (5)
        """,
    ),
    db.step(
      "create_pipe",
      """
        create table pipe (
          code text collate "C" primary key,
          upstream text collate "C" not null references manhole,
          downstream text collate "C" not null references manhole,
          length_mm bigint not null check (length_mm > 0),
          diameter_mm bigint check (diameter_mm > 0),
          material text,
          material_key text,
          street text,
          street_key text,
          constraint joins_two_manholes check (upstream <> downstream));
        create index pipe_by_upstream on pipe (upstream);
        create index pipe_by_downstream on pipe (downstream)
        """,
    ),
    db.step(
      "create_saved_search",
      """
        create table saved_search (
          id bigserial primary key,
          member_id text not null references st_member on delete cascade,
          name text not null,
          filter text not null,
          sort text not null,
          unique (member_id, name))
        """,
    ),
    db.step(
      "create_invitation",
      """
        create table invitation (
          member_id text primary key references st_member on delete cascade,
          supervisor_id text not null references st_member)
        """,
    ),
    // 4 is access.head_rank.
    db.step(
      "keep_one_head",
      """
        create unique index one_head on st_member (role) where role = 4;
        alter table st_member add constraint head_is_not_disabled check (role <> 4 or not disabled)
        """,
    ),
    db.step(
      "create_minimum_by_diameter",
      """
        create table minimum_by_diameter (
          from_diameter_mm bigint primary key check (from_diameter_mm > 0),
          permille numeric(8, 4) not null check (permille between 0 and 1000))
        """,
    ),
    // An older build would correct a manhole past an own invert, so it mustn't start.
    db.step(
      "add_own_inverts",
      """
        alter table pipe
          add column own_upstream_invert_mm bigint,
          add column own_downstream_invert_mm bigint
        """,
    ).block_rollback(),
    // This does what text_match.with_plain_marks does, to the keys that are already stored. An
    // older build would store keys that no search finds, so it mustn't start.
    db.step(
      "give_keys_plain_marks",
      """
        update pipe set
          material_key = regexp_replace(regexp_replace(material_key, gap, ' ', 'g'), curly, '''', 'g'),
          street_key = regexp_replace(regexp_replace(street_key, gap, ' ', 'g'), curly, '''', 'g')
        from (
          select '‘|’' as curly,
            '(?: |\u{85}|\u{a0}|\u{1680}|\u{2000}|\u{2001}|\u{2002}|\u{2003}|\u{2004}|\u{2005}|'
              || '\u{2006}|\u{2007}|\u{2008}|\u{2009}|\u{200a}|\u{2028}|\u{2029}|\u{202f}|'
              || '\u{205f}|\u{3000})+' as gap
        ) marks
        where (material_key ~ '  |[^ -~]' or street_key ~ '  |[^ -~]')
        """,
    ).block_rollback(),
  ]
}
