#!/usr/bin/env python3
"""Two real copies of the server share a database, while many people work on one aircraft at once.

Every request has to succeed. Then signatures race changes of plan, and the largest job goes through
each route, as do the largest rejection and a heavy check's call-off. JOBS sets the size.
"""
import os
import random
import time
from concurrent.futures import ThreadPoolExecutor

from hangar import ADMIN, add_crew, call, send, serving

JOBS = int(os.environ.get("JOBS", 300))
PEOPLE_AT_ONCE = 16


def every(path):
    page = call(ADMIN, "GET", path)
    items = page["items"]
    while page.get("next"):
        page = call(ADMIN, "GET", f"{path}?after={page['next']}")
        items += page["items"]
    return items


def at_once(name, work, items):
    began = time.monotonic()
    with ThreadPoolExecutor(PEOPLE_AT_ONCE) as pool:
        results = list(pool.map(work, items))
    print(f"{name}: {len(results)} in {time.monotonic() - began:.2f} s", flush=True)
    return results


def work_through(crew, aircraft, templates, count):
    """Plans `count` jobs, takes a quarter of them out again, and signs all that's left."""
    planner, mechanic, inspector = crew
    visit, later = (
        call(planner, "POST", "/visits", {"aircraft": aircraft, "title": title})["id"]
        for title in ("C check", "Next check")
    )

    def add(n):
        return call(planner, "POST", f"/visits/{visit}/jobs", {"template": templates[n % len(templates)]})

    def take_out(job):
        call(planner, "POST", f"/jobs/{job['id']}/defer")
        call(planner, "POST", f"/jobs/{job['id']}/resume")
        call(planner, "POST", f"/jobs/{job['id']}/move", {"visit_id": later})
        call(planner, "POST", f"/jobs/{job['id']}/cancel")

    def sign(token, step):
        at_once(step, lambda each: call(token, "POST", f"/step-sets/{each['id']}/{step}"), sets)

    jobs = at_once("add", add, range(count))
    at_once("defer, resume, move and cancel", take_out, jobs[: count // 4])
    kept = jobs[count // 4 :]
    assert len(every(f"/visits/{visit}/jobs")) == len(kept)
    assert every(f"/visits/{later}/step-sets") == []
    sets = every(f"/visits/{visit}/step-sets")
    assert sorted(each["panel"] for each in sets) == sorted({p for job in kept for p in job["panels"]})

    sign(mechanic, "opening")
    panel = sets[0]["panel"]
    holding = call(mechanic, "GET", f"/aircraft/{aircraft}/panels/{panel}")["kept_open_by"]["items"]
    assert [job["id"] for job in holding] == sorted(j["id"] for j in kept if panel in j["panels"])[:100]

    at_once("finish", lambda job: call(mechanic, "POST", f"/jobs/{job['id']}/finish"), kept)
    sign(mechanic, "closing")
    sign(inspector, "inspection")
    assert set(call(planner, "GET", f"/visits/{visit}")["work_left"].values()) == {0}


def race(*requests):
    with ThreadPoolExecutor(len(requests)) as pool:
        return tuple(pool.map(lambda request: send(*request)[0], requests))


def race_signatures(crew, aircraft):
    """Each race has to end as if one of its two requests had come first."""
    planner, mechanic, _ = crew
    visit = call(planner, "POST", "/visits", {"aircraft": aircraft, "title": "Races"})["id"]
    add = (planner, "POST", f"/visits/{visit}/jobs", {"template": "DOOR"})

    def sets():
        return every(f"/visits/{visit}/step-sets")

    def sign(step):
        return (mechanic, "POST", f"/step-sets/{sets()[0]['id']}/{step}")

    def next_steps():
        return [each["next_step"] for each in sets()]

    job = call(*add)["id"]
    statuses = race(sign("opening"), (planner, "POST", f"/jobs/{job}/cancel"))
    outcome = (statuses, next_steps())
    assert outcome in [((200, 200), ["closing"]), ((404, 200), [])], outcome

    job = call(*add)["id"]
    if next_steps() == ["opening"]:
        call(*sign("opening"))
    statuses = race((mechanic, "POST", f"/jobs/{job}/finish"), (planner, "POST", f"/jobs/{job}/cancel"))
    outcome = (statuses, call(planner, "GET", f"/jobs/{job}")["status"])
    assert outcome in [((200, 409), "finished"), ((409, 200), "canceled")], outcome

    statuses = race(sign("closing"), add)
    outcome = (statuses, next_steps())
    assert outcome in [((409, 201), ["closing"]), ((200, 201), ["inspection", "opening"])], outcome


def reject_most_jobs(crew, aircraft, templates):
    """Finishes a job for each template, and lists them all in rejections of two shared panels."""
    planner, mechanic, inspector = crew
    visit = call(planner, "POST", "/visits", {"aircraft": aircraft, "title": "Rework"})["id"]

    def sign(step):
        at_once(step, lambda each: call(mechanic, "POST", f"/step-sets/{each['id']}/{step}"), sets)

    jobs = at_once("add", lambda code: call(planner, "POST", f"/visits/{visit}/jobs", {"template": code}), templates)
    sets = every(f"/visits/{visit}/step-sets")
    sign("opening")
    at_once("finish", lambda job: call(mechanic, "POST", f"/jobs/{job['id']}/finish"), jobs)
    sign("closing")

    body = {"reason": "\U0001f6e9" * 1000, "jobs": [job["id"] for job in jobs]}
    for name, rejected in zip(("reject", "reject and share"), sets):
        at_once(name, lambda each: call(inspector, "POST", f"/step-sets/{each['id']}/rejection", body), [rejected])

    first, second = every(f"/aircraft/{aircraft}/rejections")
    assert first["redo_jobs"] == second["redo_jobs"] and len(first["redo_jobs"]) == len(jobs)
    left = call(planner, "GET", f"/visits/{visit}")["work_left"]
    assert (left["jobs"], left["openings"]) == (len(jobs), len(sets)), left


def call_off(crew, aircraft, templates, count, panels):
    """Plans `count` jobs behind `panels` panels in all, and calls them all off with one request."""
    planner = crew[0]
    visit = "/visits/%d" % call(planner, "POST", "/visits", {"aircraft": aircraft, "title": "Withdrawn"})["id"]

    def add(n):
        call(planner, "POST", f"{visit}/jobs", {"template": templates[n % len(templates)]})

    at_once("add", add, range(count))
    assert call(planner, "GET", visit)["work_left"]["openings"] == panels
    [reply] = at_once("call off", lambda path: call(planner, "POST", path), [f"{visit}/call-off"])
    assert reply["jobs_canceled"] == count and set(reply["work_left"].values()) == {0}, reply
    assert [job["status"] for job in every(f"{visit}/jobs")] == ["canceled"] * count
    assert every(f"{visit}/step-sets") == []


def run():
    crew = add_crew()
    rng = random.Random(1)
    templates = [f"T{n}" for n in range(JOBS // 5)]
    for code in templates:
        panels = ["HATCH"] + [f"P{n}" for n in rng.sample(range(JOBS // 5), 4)]
        call(crew[0], "PUT", f"/templates/{code}", {"title": code, "panels": panels})
    work_through(crew, "G-ABCD", templates, JOBS)

    call(crew[0], "PUT", "/templates/DOOR", {"title": "Door", "panels": ["DOOR"]})
    for n in range(60):
        race_signatures(crew, f"N{n}")

    print("The largest job:")
    longest = "X" * 40
    panels = [f"{n:040}" for n in range(200)]
    call(crew[0], "PUT", f"/templates/{longest}", {"title": "\U0001f6e9" * 200, "panels": panels})
    work_through(crew, longest, [longest], max(8, JOBS // 35))
    call_off(crew, longest, [longest], count=8, panels=200)

    print("The largest rejection:")
    reject_most_jobs(crew, "G-REDO", [longest] * 100)

    print("A heavy check:")
    zones = [f"ZONE{n}" for n in range(60)]
    for n, code in enumerate(zones):
        call(crew[0], "PUT", f"/templates/{code}", {"title": code, "panels": [f"Z{n}-{k}" for k in range(5)]})
    call_off(crew, "G-GONE", zones, count=1500, panels=300)


with serving(copies=2):
    run()
