// Keeps a visit's steps in line with its jobs. A planned or finished job has a `need` for each of
// its panels, which names the set of steps that it relies on.
import sql
import server/db { Tx }
import server/row
import ./access { Assigner, Inspector, Planner }
import ./steps { StepSet }
import ./visits { Visit }

// Has a job share the visit's steps for each of its panels, and adds those that are missing.
pub fn join_steps(edit tx: Tx, by: Assigner, visit: Visit, job_id: Int, panels: [Text]) {
  // A set is only added to the job's own visit, and for one of its panels.
  claim before add_set(_, _, home, panel) { home == visit and panels.has(panel) }

  sets = uninspected(edit tx, visit, panels)
  for panel in panels {
    set = steps.set_to_join(sets, panel) else add_set(edit tx, by, visit, panel)
    tx.execute("""
      insert into {access.needs_to_add(by)} (job_id, visit_id, panel, step_set_id)
      values ({job_id}, {visit.id}, {panel}, {set.id})
      """)
  }
}

// Gives a rejected panel its rework set, which is the one that a new job behind it would get.
pub fn add_rework(edit tx: Tx, inspector: Inspector, visit: Visit, rejected: StepSet) {
  claim before add_set(_, _, home, panel) { home == visit and panel == rejected.panel }
  claim if succeeds { save_rework(_, _, _, rejected) returned _ }

  sets = uninspected(edit tx, visit, [rejected.panel])
  set = steps.set_to_join(sets, rejected.panel)
    else add_set(edit tx, inspector.assigner(), visit, rejected.panel)
  save_rework(edit tx, inspector, set, rejected)
}

fn save_rework(edit tx: Tx, inspector: Inspector, set: StepSet, rejected: StepSet) {
  // It changes no signature.
  claim before Tx.save<access.StepSets, sql.Everyone, StepSet>(_, _, from, to) {
    from == set and to == StepSet { ..set, rework_of: rejected.id }
  }

  tx.save(access.step_sets_to_rework(inspector), set, StepSet { ..set, rework_of: rejected.id })
}

fn uninspected(edit tx: Tx, visit: Visit, panels: [Text]) -> List<StepSet> {
  tx.all<StepSet>("""
    select * from {access.step_sets()}
    where visit_id = {visit.id} and panel = any({panels}) and inspected_by is null
    """)
}

fn add_set(edit tx: Tx, by: Assigner, visit: Visit, panel: Str) -> StepSet {
  row.required(tx.execute_one<StepSet>("""
    insert into {access.step_sets_to_add(by)} (visit_id, aircraft, panel)
    values ({visit.id}, {visit.aircraft}, {panel}) returning *
    """))
}

// Takes jobs off their steps, and removes those that this leaves needless.
pub fn leave_steps(edit tx: Tx, planner: Planner, job_ids: [Int]) {
  // What's removed is chosen from the rows as they're read here, which is after the lock.
  claim before remove_sets(_, _, removed) {
    any steps.needless(sets, needed) returned chosen {
      chosen == removed
        and any Tx.all<StepSet> returned found { found[..] == sets }
        and any Tx.all<Int> returned found { found[..] == needed }
    }
  }

  (needs, all_sets) = (access.needs_for(planner), access.step_sets())
  left = Set.of(
    tx.execute_all<Int>("delete from {needs} where job_id = any({job_ids}) returning step_set_id")
  ).keys()
  sets = tx.all<StepSet>("select * from {all_sets} where id = any({left})")
  needed = tx.all<Int>("""
    select id from {all_sets}
    where id = any({left}) and exists (select from {needs} where need.step_set_id = step_set.id)
    """)

  remove_sets(edit tx, planner, steps.needless(sets, needed))
}

fn remove_sets(edit tx: Tx, planner: Planner, sets: [StepSet]) {
  ids = sets.map(set => set.id)
  tx.execute("delete from {access.step_sets_for(planner)} where id = any({ids})")
}
