#!/usr/bin/env python3
"""A backup has rows that the database would refuse as new ones. It still has to restore, and to
keep its rules afterwards.
"""
import os
import subprocess

from hangar import ADMIN, add_crew, call, serving

DATABASE = os.environ["DATABASE_URL"]


def refusal(statements):
    """What the database said against them, which is nothing if it saved them."""
    run = subprocess.run(["psql", "-Xq", "-d", DATABASE, "-c", statements], capture_output=True, text=True)
    return run.stderr if run.returncode else ""


def shown():
    paths = ["/visits", "/visits/1/jobs", "/visits/1/step-sets", "/aircraft/G-ABCD/rejections"]
    return [call(ADMIN, "GET", path) for path in paths]


with serving():
    planner, mechanic, inspector = add_crew()
    call(planner, "PUT", "/templates/DUCT", {"title": "Check the duct", "panels": ["191AL"]})
    call(planner, "POST", "/visits", {"aircraft": "G-ABCD", "title": "C check"})
    call(planner, "POST", "/visits/1/jobs", {"template": "DUCT"})
    for n, verdict, body in [(1, "rejection", {"reason": "Loose", "jobs": [1]}), (2, "inspection", {})]:
        for path in (f"/step-sets/{n}/opening", f"/jobs/{n}/finish", f"/step-sets/{n}/closing"):
            call(mechanic, "POST", path)
        call(inspector, "POST", f"/step-sets/{n}/{verdict}", body)

    # This stands in for a second spelling that an older build saved.
    assert "" == refusal("""
        alter table aircraft disable trigger user;
        insert into aircraft values ('GABCD');
        alter table aircraft enable trigger user;
        insert into visit (aircraft, title) values ('GABCD', 'Mistyped')""")
    before = shown()

subprocess.run(["pg_dump", "-Fc", "-f", "hangar.dump", "-d", DATABASE], check=True)
assert "" == refusal("drop schema public cascade; create schema public")
subprocess.run(["pg_restore", "--exit-on-error", "-d", DATABASE, "hangar.dump"], check=True)

with serving():
    assert shown() == before
    call(planner, "POST", "/visits", {"aircraft": "GABCD", "title": "Next check"})

assert "aircraft_has_one_spelling" in refusal("insert into aircraft values ('GA-BCD')")
assert "set_is_added_uninspected" in refusal("""
    insert into step_set (
      visit_id, aircraft, panel, opened_by, opened_at, closed_by, closed_at, inspected_by, inspected_at)
    values (1, 'G-ABCD', '192AR', 2, now(), 2, now(), 3, now())""")
