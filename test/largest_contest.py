#!/usr/bin/env python3
"""Runs the largest contest that's allowed through the built server, and checks who holds a place."""
import http.cookiejar
import json
import os
import subprocess
import time
import urllib.request

STUDENTS, SCHOOLS, PLACES, PER_SCHOOL = 1000, 50, 600, 15
EMAIL, PASSWORD = "admin@example.com", "a-long-password"
URL = os.environ["URL"]
client = urllib.request.build_opener(
    urllib.request.ProxyHandler({}), urllib.request.HTTPCookieProcessor(http.cookiejar.CookieJar())
)
slowest = {}


def call(export, **arguments):
    body = json.dumps(arguments, ensure_ascii=False).encode()
    request = urllib.request.Request(
        f"{URL}/_calls/{export}", body, {"content-type": "application/json"}
    )
    began = time.monotonic()
    reply = client.open(request, timeout=30).read()
    slowest[export] = max(slowest.get(export, 0), time.monotonic() - began)
    return json.loads(reply or "null")


def wait_for_server():
    for _ in range(300):
        try:
            return client.open(f"{URL}/healthz", timeout=5)
        except OSError:
            time.sleep(0.1)
    raise SystemExit("the server didn't start")


def save(contest, **changes):
    shown = call("contests/editable", id=contest)
    change = {"was": shown["setup"], "now": {**shown["setup"], **changes}}
    early = shown["past"]["early_ids"]
    call("contests/save", id=contest, seen=shown["list"], change=change, seen_early=early)


def holders(contest):
    students = call("standings/board", id=contest)["students"]
    return [it["rank"] for it in students if it["standing"]["status"] in ("offered", "accepted")]


def run_contest(schools):
    limits = {"places": PLACES, "per_school": PER_SCHOOL}
    contest = call("contests/add", details={"title": "Everyone"}, limits=limits)

    # Each school's 20 students finish together, and each name is as long as a name can be.
    finishers = [
        {"id": at, "name": f"{at:04}" + "𠮷" * 76, "school": schools[at // 20]}
        for at in range(STUDENTS)
    ]
    save(contest, finishers=finishers)
    call("stages/send_offers", id=contest, seen=call("standings/board", id=contest)["list"])

    # After the 50 best finishers, 550 places fill 39 schools, and give the 40th four more.
    sent = [15] * 39 + [5] + [1] * 10
    expected = [20 * school + nth + 1 for school in range(SCHOOLS) for nth in range(sent[school])]
    assert holders(contest) == expected

    me = call("coaches/list")[0]["id"]
    call("coaches/move", coach_id=me, seen=None, school_id=schools[0])
    winner = call("standings/board", id=contest)["students"][0]["standing"]
    call("answers/give", contest_id=contest, seen=winner, answer="decline")
    assert holders(contest) == sorted(expected[1:] + [16])

    save(contest, finishers=finishers[::-1])
    assert len(holders(contest)) == PLACES
    assert len(call("history/page", id=contest, before="")["entries"]) == 3

    # The most work for one save: a student is held back, and every name changes.
    save(contest, finishers=finishers)
    winner = call("standings/board", id=contest)["students"][0]["standing"]
    call("answers/give", contest_id=contest, seen=winner, answer="rejoin")
    renamed = [{**it, "name": "𠮷" * 76 + f"{it['id']:04}"} for it in finishers]
    before = holders(contest)
    save(contest, finishers=renamed[:-2] + [renamed[-1], renamed[-2]])
    assert holders(contest) == before and 1 not in before
    assert len(call("history/page", id=contest, before="")["entries"][0]["renames"]) == STUDENTS

    # The 16th loses an offer to a teammate who is moved up, though the winner is first in line.
    renamed[15], renamed[16] = renamed[16], renamed[15]
    save(contest, finishers=renamed)
    assert holders(contest) == before

    # Everyone leaves and is entered again in a new row, and a refusal comes back with them.
    second = call("standings/board", id=contest)["students"][1]["standing"]
    call("answers/give", contest_id=contest, seen=second, answer="decline")
    save(contest, finishers=[])
    save(contest, finishers=[{**it, "id": STUDENTS + it["id"]} for it in renamed])
    assert holders(contest) == sorted(expected[:1] + expected[2:] + [16])


def run_early_answers(school):
    """One refusal meets an early answer from everyone else. The admin coaches this school."""
    limits = {"places": 1, "per_school": STUDENTS}
    contest = call("contests/add", details={"title": "Early"}, limits=limits)
    finishers = [{"id": at, "name": f"{at:04}" + "𠮷" * 76, "school": school} for at in range(STUDENTS)]
    save(contest, finishers=finishers)
    call("stages/send_offers", id=contest, seen=call("standings/board", id=contest)["list"])
    winner, *waiting = [it["standing"] for it in call("standings/board", id=contest)["students"]]
    for standing in waiting:
        answer = "yes" if standing is waiting[-1] else "no"
        call("answers/give_early", contest_id=contest, seen=standing, answer=answer)

    # A correction makes every offer, and another takes them back and renames everyone.
    save(contest, limits={**limits, "places": STUDENTS})
    assert len(holders(contest)) == STUDENTS
    renamed = [{**it, "name": "𠮷" * 76 + f"{it['id']:04}"} for it in finishers]
    save(contest, limits=limits, finishers=renamed)

    winner["name"] = renamed[0]["name"]
    call("answers/give", contest_id=contest, seen=winner, answer="decline")
    statuses = [it["status"] for it in call("contests/editable", id=contest)["list"]["entrants"]]
    assert statuses == ["declined"] * (STUDENTS - 1) + ["accepted"]
    newest = call("history/page", id=contest, before="")["entries"][0]
    assert newest["number"] == STUDENTS + 2 and newest["moves"][0]["move"]["rank"] == STUDENTS


settings = {"ADMIN_EMAIL": EMAIL, "ADMIN_PASSWORD": PASSWORD, "DATA": "data"}
server = subprocess.Popen([os.environ["PROGRAM"]], env={**os.environ, **settings})
try:
    wait_for_server()
    call("account/sign_in", email=EMAIL, password=PASSWORD)
    school_ids = [call("schools/add", name=f"School {number}") for number in range(SCHOOLS)]
    run_contest(school_ids)
    run_early_answers(school_ids[0])
finally:
    server.terminate()
    server.wait()

for export, seconds in slowest.items():
    print(f"{export}: {seconds * 1000:.0f} ms")
