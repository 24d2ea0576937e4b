// The tables, and the rules that the database keeps whichever route or program writes to them.
//
// The sections are in the order that they were added. Each rule still holds, unless the comment on
// it begins "No longer in force".
import server/db
import server/db_rules
import server/idempotency_sql

pub type Migrations {}

// At startup the server runs any of these that it hasn't run before. To change a table or a rule,
// add a section at the end, and never edit a step that has run.
pub Migrations is db.Schema { steps = before_spellings + spellings + import_rules }

// The steps of two older builds, whose databases the tests upgrade.
pub const before_rejections: List<db.Step> =
  tables + signature_rules + placement_rules + tighter_job_rules

pub const before_spellings: List<db.Step> = before_rejections + rejections

// ## Tables

// Later sections add `step_set.reason`, `step_set.rework_of`, `job.redo_of` and the table
// `rejection`.
const tables: List<db.Step> = [
  db.app_id("2efc0c0814199350"),
  idempotency_sql.create_table,
  db.step(
    "create_account",
    """
      create table account (
        id bigserial primary key,
        name text not null unique,
        role text not null check (role in ('planner', 'mechanic', 'inspector')),
        token_hash bytea unique)
      """,
  ),
  db.step(
    "create_template",
    "create table template (code text primary key, title text not null, panels text[] not null)",
  ),
  db.step("create_aircraft", "create table aircraft (registration text primary key)"),
  db.step(
    "create_visit",
    """
      create table visit (
        id bigserial primary key,
        aircraft text not null references aircraft,
        title text not null,
        unique (aircraft, id))
      """,
  ),
  db.step(
    "create_job",
    """
      create table job (
        id bigserial primary key,
        visit_id bigint not null references visit,
        template text not null references template,
        title text not null,
        panels text[] not null,
        status text not null check (status in ('planned', 'finished', 'deferred', 'canceled')),
        finished_by bigint references account,
        finished_at timestamptz,
        unique (visit_id, id),
        constraint finished_job_is_signed check (
          num_nonnulls(finished_by, finished_at) = case status when 'finished' then 2 else 0 end))
      """,
  ),
  db.step(
    "create_step_set",
    """
      create table step_set (
        id bigserial primary key,
        visit_id bigint not null,
        aircraft text not null,
        panel text not null,
        opened_by bigint references account,
        opened_at timestamptz,
        closed_by bigint references account,
        closed_at timestamptz,
        inspected_by bigint references account,
        inspected_at timestamptz,
        foreign key (aircraft, visit_id) references visit (aircraft, id),
        unique (visit_id, panel, id));
      create unique index one_set_per_panel on step_set (visit_id, panel) where closed_by is null
      """,
  ),
  db.step(
    "create_need",
    """
      create table need (
        job_id bigint not null,
        visit_id bigint not null,
        panel text not null,
        step_set_id bigint not null,
        primary key (job_id, panel),
        foreign key (visit_id, job_id) references job (visit_id, id),
        foreign key (visit_id, panel, step_set_id) references step_set (visit_id, panel, id));
      create index need_by_step_set on need (step_set_id, job_id)
      """,
  ),
]

// ## Rules on steps and signatures

const signature_rules: List<db.Step> = [
  // No longer in force. `job_has_just_its_steps` replaces it.
  db_rules.always(
    "job_has_its_steps",
    "job",
    """
      (select count(*) from need where need.job_id = job.id and need.panel = any(job.panels))
        = case when status in ('planned', 'finished') then cardinality(panels) else 0 end
      """,
  ),
  // No longer in force. `unopened_set_is_needed_or_rework` replaces it.
  db_rules.always(
    "unopened_set_is_needed",
    "step_set",
    "opened_by is not null or exists (select 1 from need where need.step_set_id = step_set.id)",
  ),
  // No longer in force as it is here. `rework_holds_its_panel` makes this index again, and wider.
  db.step(
    "one_opening_under_way",
    """
      create unique index one_opening_under_way on step_set (aircraft, panel)
        where opened_by is not null and inspected_by is null
      """,
  ),
  db.step(
    "check_signatures",
    """
      alter table step_set
        add constraint signature_has_its_time check (
          (opened_by is null) = (opened_at is null)
          and (closed_by is null) = (closed_at is null)
          and (inspected_by is null) = (inspected_at is null)),
        add constraint signed_in_order check (
          (closed_by is null or opened_by is not null)
          and (inspected_by is null or closed_by is not null)),
        add constraint inspector_did_no_step check (inspected_by not in (opened_by, closed_by))
      """,
  ),
  db_rules.always(
    "inspector_did_no_job",
    "step_set",
    """
      inspected_by is null or not exists (
        select 1 from need join job on job.id = need.job_id
        where need.step_set_id = step_set.id and job.finished_by = step_set.inspected_by)
      """,
  ),
  db_rules.always(
    "closed_set_has_no_planned_job",
    "step_set",
    """
      closed_by is null or not exists (
        select 1 from need join job on job.id = need.job_id
        where need.step_set_id = step_set.id and job.status = 'planned')
      """,
  ),
  db_rules.on_insert("job_is_added_unsigned", "job", "new.status <> 'finished'"),
  // No longer in force. `job_is_signed_while_panels_are_open` replaces it.
  db_rules.on_update(
    "job_is_finished_behind_open_panels",
    "job",
    """
      new.status <> 'finished' or not exists (
        select 1 from need join step_set on step_set.id = need.step_set_id
        where need.job_id = new.id and step_set.opened_by is null)
      """,
  ),
  db_rules.on_delete("signed_set_is_kept", "step_set", "old.opened_by is null"),
  db_rules.on_update(
    "signed_step_is_final",
    "step_set",
    """
      (new.visit_id, new.panel) = (old.visit_id, old.panel)
      and (old.opened_by is null or (new.opened_by, new.opened_at) = (old.opened_by, old.opened_at))
      and (old.closed_by is null or (new.closed_by, new.closed_at) = (old.closed_by, old.closed_at))
      and (old.inspected_by is null
        or (new.inspected_by, new.inspected_at) = (old.inspected_by, old.inspected_at))
      """,
  ),
  db_rules.on_delete("signed_job_is_kept", "job", "old.status <> 'finished'"),
  db_rules.on_update("signed_job_is_final", "job", "old.status <> 'finished'"),
]

// ## Rules that keep jobs and sets in place

const placement_rules: List<db.Step> = [
  // A finished job's needs are the record of whose work is behind each set.
  db_rules.on_update("need_is_final", "need", "false"),
  db_rules.on_delete(
    "signed_job_keeps_its_needs",
    "need",
    "not exists (select 1 from job where job.id = old.job_id and job.status = 'finished')",
  ),
  db_rules.on_update(
    "set_stays_in_place",
    "step_set",
    "(new.id, new.aircraft) = (old.id, old.aircraft)",
  ),
  db_rules.on_update("canceled_job_is_final", "job", "old.status <> 'canceled'"),
  db_rules.on_delete("canceled_job_is_kept", "job", "old.status <> 'canceled'"),
  db_rules.on_update("job_keeps_its_panels", "job", "(new.id, new.panels) = (old.id, old.panels)"),
  // A route finds which aircraft to lock before it has the lock, so that can never change.
  db_rules.on_update(
    "job_keeps_its_aircraft",
    "job",
    """
      new.visit_id = old.visit_id
      or (select aircraft from visit where visit.id = new.visit_id)
        = (select aircraft from visit where visit.id = old.visit_id)
      """,
  ),
  db_rules.on_update(
    "visit_keeps_its_aircraft",
    "visit",
    "(new.id, new.aircraft) = (old.id, old.aircraft)",
  ),
]

// ## Tighter rules on jobs

const tighter_job_rules: List<db.Step> = [
  // A rule on each new need would do too, but slows planning.
  db_rules.always(
    "job_has_just_its_steps",
    "job",
    """
      (select count(*) = count(*) filter (where need.panel = any(job.panels))
          and count(*)
            = case when job.status in ('planned', 'finished') then cardinality(job.panels) else 0 end
        from need where need.job_id = job.id)
      """,
  ),
  db_rules.drop("job_has_its_steps"),
  // With `always`, signing an opening would check and lock every job behind the panel.
  db_rules.on_update(
    "job_is_signed_while_panels_are_open",
    "job",
    """
      new.status <> 'finished' or not exists (
        select 1 from need join step_set on step_set.id = need.step_set_id
        where need.job_id = new.id
          and (step_set.opened_by is null or step_set.closed_by is not null))
      """,
  ),
  db_rules.drop("job_is_finished_behind_open_panels"),
]

// ## Rejections, rework and redo jobs

const rejections: List<db.Step> = [
  // An older build would show a rejected set as if it had passed, so it must not start.
  db.step(
    "add_rework",
    """
      alter table step_set
        add column reason text,
        add column rework_of bigint,
        add constraint rejection_is_signed check (reason is null or inspected_by is not null),
        add constraint rework_comes_later check (rework_of < id),
        add constraint rework_is_of_its_own_panel
          foreign key (visit_id, panel, rework_of) references step_set (visit_id, panel, id);
      create unique index one_rework_set on step_set (rework_of) where rework_of is not null
      """,
  ).block_rollback(),
  // One `always` rule would do for these two, but slows every write of a set.
  db_rules.on_update(
    "rejected_set_has_rework",
    "step_set",
    "new.reason is null or exists (select 1 from step_set where step_set.rework_of = new.id)",
  ),
  db_rules.on_delete("rework_set_is_kept", "step_set", "old.rework_of is null"),
  db_rules.on_update(
    "result_is_final",
    "step_set",
    "old.inspected_by is null or new.reason is not distinct from old.reason",
  ),
  db_rules.on_update(
    "rework_is_fresh_and_final",
    "step_set",
    """
      new.rework_of is not distinct from old.rework_of
      or (old.rework_of is null and old.opened_by is null)
      """,
  ),
  db_rules.always(
    "unopened_set_is_needed_or_rework",
    "step_set",
    """
      opened_by is not null or rework_of is not null
      or exists (select 1 from need where need.step_set_id = step_set.id)
      """,
  ),
  db_rules.drop("unopened_set_is_needed"),
  db.step(
    "rework_holds_its_panel",
    """
      drop index one_opening_under_way;
      create unique index one_opening_under_way on step_set (aircraft, panel)
        where (opened_by is not null or rework_of is not null) and inspected_by is null
      """,
  ),
  db_rules.on_update(
    "inspector_did_no_rejected_work",
    "step_set",
    """
      new.rework_of is null or new.inspected_by is null or not exists (
        with recursive rejected as (
          select id, rework_of, opened_by, closed_by from step_set where id = new.rework_of
          union all
          select earlier.id, earlier.rework_of, earlier.opened_by, earlier.closed_by
          from step_set earlier join rejected on earlier.id = rejected.rework_of
        )
        select 1 from rejected
        where new.inspected_by in (rejected.opened_by, rejected.closed_by) or exists (
          select 1 from need join job on job.id = need.job_id
          where need.step_set_id = rejected.id and job.finished_by = new.inspected_by))
      """,
  ),
  db.step(
    "add_redo_jobs",
    """
      alter table job
        add column redo_of bigint references job,
        add constraint redo_job_is_never_canceled check (redo_of is null or status <> 'canceled');
      create unique index one_unfinished_redo_job on job (redo_of)
        where redo_of is not null and status in ('planned', 'deferred')
      """,
  ),
  db_rules.on_update(
    "job_keeps_what_it_redoes",
    "job",
    "new.redo_of is not distinct from old.redo_of",
  ),
  db_rules.on_delete("redo_job_is_kept", "job", "old.redo_of is null"),
  // A rejection's reason and signature are in its set. It's numbered under its aircraft's lock,
  // so the order holds even if two servers' clocks differ.
  db.step(
    "create_rejection",
    """
      create table rejection (
        number bigserial primary key,
        step_set_id bigint not null unique references step_set,
        aircraft text not null references aircraft,
        redo_jobs bigint[] not null);
      create index rejection_by_aircraft on rejection (aircraft, number);
      alter table step_set add constraint rework_follows_a_rejection
        foreign key (rework_of) references rejection (step_set_id) deferrable initially deferred
      """,
  ),
  db_rules.on_update(
    "rejected_set_is_listed",
    "step_set",
    """
      new.reason is null or exists (
        select 1 from rejection
        where rejection.step_set_id = new.id and rejection.aircraft = new.aircraft)
      """,
  ),
  db_rules.on_update("rejection_is_final", "rejection", "false"),
  db_rules.on_delete("rejection_is_kept", "rejection", "false"),
]

// ## One spelling for each aircraft

const spellings: List<db.Step> = [
  // It isn't unique, since an older database may have two spellings of an aircraft.
  db.step(
    "index_aircraft_without_hyphens",
    "create index aircraft_without_hyphens on aircraft (replace(registration, '-', ''))",
  ),
  db_rules.on_insert(
    "aircraft_has_one_spelling",
    "aircraft",
    """
      not exists (
        select 1 from aircraft other
        where replace(other.registration, '-', '') = replace(new.registration, '-', '')
          and other.registration <> new.registration)
      """,
  ),
  db_rules.on_update(
    "aircraft_keeps_its_spelling",
    "aircraft",
    "new.registration = old.registration",
  ),
]

// ## Rules on imported sets

const import_rules: List<db.Step> = [
  // The rules on rejections and rework are checked as an update signs the inspection.
  db_rules.on_insert("set_is_added_uninspected", "step_set", "new.inspected_by is null"),
  // A set that one update signs in full never holds its panel, but its pass would clear a
  // rejection.
  db_rules.on_update(
    "rework_is_inspected_first",
    "step_set",
    """
      new.inspected_by is null or not exists (
        select 1 from step_set rework
        where rework.visit_id = new.visit_id and rework.panel = new.panel
          and rework.rework_of < new.id and rework.inspected_by is null)
      """,
  ),
]
