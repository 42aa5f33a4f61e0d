#!/usr/bin/env python3
"""Fills the built server with a very large grade, and checks that it still works.

The limit has to be exact, and requests have to be answerable. The term is the longest that's
allowed, and has homework every night. Every third assignment has all of its nights set.
"""
import datetime
import http.cookiejar
import json
import os
import subprocess
import time
import urllib.error
import urllib.request

URL = os.environ["URL"].rstrip("/")
SUBJECTS, GROUPS, ASSIGNMENTS, NIGHTS, REQUESTS, STUDENTS = 40, 60, 300, 366, 300, 400
WEEK = ["monday", "tuesday", "wednesday", "thursday", "friday", "saturday", "sunday"]
LOGIN = {"email": "admin@example.com", "password": "a-long-password"}

cookies = http.cookiejar.CookieJar(http.cookiejar.DefaultCookiePolicy(secure_protocols=["http"]))
client = urllib.request.build_opener(
    urllib.request.ProxyHandler({}), urllib.request.HTTPCookieProcessor(cookies)
)


def call(export, **arguments):
    body = json.dumps(arguments).encode()
    headers = {"content-type": "application/json", "origin": URL}
    with client.open(urllib.request.Request(f"{URL}/_calls/{export}", body, headers), timeout=30) as reply:
        return json.loads(reply.read() or "null")


def wait_until_serving():
    for _ in range(300):
        try:
            return client.open(f"{URL}/healthz", timeout=5).close()
        except OSError:
            time.sleep(0.1)
    raise SystemExit("The server didn't start.")


def fill_and_check():
    first = datetime.date.today() + datetime.timedelta(days=7)
    start, due = str(first), str(first + datetime.timedelta(days=NIGHTS))
    term = dict(name="Year", first_day=start, last_day=due, nightly_limit=ASSIGNMENTS)
    term_id = call("terms/add", new_term=dict(term, school_days=WEEK, homework_nights=WEEK))
    subjects = [call("subjects/add", name=f"Subject {i}") for i in range(SUBJECTS)]

    def add_groups(numbers):
        for i in numbers:
            call("groups/add", group=dict(name=f"Group {i}", students=20, subject_ids=subjects))

    def assign(number, minutes, reason=None):
        work = dict(subject_id=subjects[number % SUBJECTS], start=start, due=due, minutes=minutes)
        if number % 3 == 0 and minutes == NIGHTS:
            nights = [first + datetime.timedelta(days=i) for i in range(NIGHTS)]
            work["set_nights"] = [dict(night=str(night), minutes=1) for night in nights]
        details = dict(title=f"Work {number}", work=work)
        call("assignments/add", term_id=term_id, details=details, reason=reason)

    add_groups(range(GROUPS))

    # Each of these takes one minute of every night, so together they reach the limit exactly.
    for number in range(ASSIGNMENTS):
        assign(number, NIGHTS)

    try:
        assign(ASSIGNMENTS, 1)
        raise SystemExit("One minute over the limit was accepted.")
    except urllib.error.HTTPError as refusal:
        assert b"over the limit" in refusal.read()

    placed = call("calendar/plan")["assignments"]
    assert len(placed) == ASSIGNMENTS == len(call("groups/outlooks")[0]["works"])

    # Every group takes every subject, so a new one just reaches the limit too.
    was = placed[0]["details"]
    now = dict(was, work=dict(was["work"], subject_id=subjects[1]))
    saved = call("assignments/update", id=placed[0]["id"], change=dict(was=was, now=now))
    assert dict(title=saved["title"], work=saved["work"]) == now != was

    # A rename reaches the calendar at once, although a change to the work is waiting.
    more = dict(now, work=dict(now["work"], minutes=2 * NIGHTS, set_nights=[]))
    for change in [dict(was=now, now=more), dict(was=more, now=dict(more, title="Renamed"))]:
        call("assignments/update", id=placed[0]["id"], change=change, reason="Please")
    assert call("calendar/plan")["assignments"][0]["details"] == dict(now, title="Renamed")
    call("requests/withdraw", id=placed[0]["id"], seen=change["now"])

    # Each of these overloads every group on every night.
    for number in range(REQUESTS):
        assign(number, NIGHTS, reason="Please")

    for query in ["requests/waiting", "requests/mine"]:
        assert len(call(query)[0]["overloads"]) == GROUPS

    # An answer sends back every overload that was seen, even if each student is a group.
    add_groups(range(GROUPS, STUDENTS))
    queue = call("requests/waiting")
    call("requests/decline", seen=queue[0], refusal="No")
    call("requests/approve", seen=queue[1])
    counts = dict(to_answer=REQUESTS - 2, declined=1, unapprovable=0, own=REQUESTS - 1)
    assert call("requests/counts") == counts

    # The two that were answered are no longer pencilled in. The term's last night is the due date.
    pencilled = call("requests/waitlist", term_id=term_id)["requests"]
    assert [request["minutes"] for request in pencilled] == [[1] * NIGHTS + [0]] * (REQUESTS - 2)


settings = dict(os.environ, ADMIN_EMAIL=LOGIN["email"], ADMIN_PASSWORD=LOGIN["password"])
with open("server.log", "w") as log:
    server = subprocess.Popen([os.environ["PROGRAM"]], env=settings, stdout=log, stderr=log)
try:
    wait_until_serving()
    call("account/sign_in", **LOGIN)
    fill_and_check()
finally:
    server.terminate()
    server.wait()
