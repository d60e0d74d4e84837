#!/usr/bin/env python3
# One helper floods a tree with the longest entries, reports and requests that the built server
# takes. The owner's screens must still load, so that she can see it and disable them.
import datetime
import http.client
import json
import os
import re
import subprocess
import time
import uuid

COUNT = 1_000
LONGEST_NOTE = "🌲" * 1_000


class Client:
    def __init__(self, name):
        self.connection = http.client.HTTPConnection("127.0.0.1", int(os.environ["PORT"]), timeout=60)
        self.cookies = {}
        self.email = f"{name}@example.com"

    def call(self, path, status=200, **arguments):
        self.connection.request("POST", f"/_calls/{path}", json.dumps(arguments), {
            "content-type": "application/json",
            "cookie": "; ".join(self.cookies.values()),
            "idempotency-key": str(uuid.uuid4()),
            "origin": os.environ["URL"],
        })
        reply = self.connection.getresponse()
        body = reply.read()
        assert reply.status == status, f"{path} got {reply.status}: {body[:200]}"
        for cookie in reply.headers.get_all("set-cookie", []):
            self.cookies[cookie.split("=")[0]] = cookie.split(";")[0]
        return json.loads(body)

    def sign_in(self):
        self.connection.close()  # in case an earlier try found no server
        self.call("account/sign_in", email=self.email, password="a-password")


def when_ready(attempt):
    for _ in range(300):
        try:
            return attempt()
        except (ConnectionRefusedError, IndexError):
            time.sleep(0.1)
    return attempt()


def flood():
    owner, helper = Client("owner"), Client("kenji")
    when_ready(owner.sign_in)
    owner.call("people/invite", name="Kenji", email=helper.email, role="helper")
    code = when_ready(lambda: re.findall(r"/reset#(\w+)", open("log").read())[0])
    helper.call("reset/set_password", code=code, password="a-password")
    helper.sign_in()

    tree_id = owner.call("trees/add", details={"name": "Old Pine", "species": "Black pine"})
    job_id = owner.call("jobs/add", details={"name": "Wiring", "months": [3], "rest_days": 14})
    day = str(datetime.datetime.now(datetime.timezone.utc).date())
    work = {"tree_id": tree_id, "job_id": job_id, "day": day, "is_day_chosen": True, "note": LONGEST_NOTE}
    asking = {"tree_id": tree_id, "job_id": job_id, "reason": LONGEST_NOTE}
    helper.call("recording/record", work=work)
    for _ in range(COUNT):
        helper.call("recording/report", work=work)
        helper.call("requests/withdraw", id=helper.call("requests/ask", **asking))
    helper.call("requests/ask", **asking)

    owner.connection.close()  # The server may have dropped it while it was idle.
    assert owner.call("inbox/count") == COUNT + 1
    assert owner.call("inbox/contents")["reports"][0]["entry"]["number"] == 2
    assert len(owner.call("journal/of_tree", tree_id=tree_id)["entries"]) == COUNT + 1
    assert owner.call("garden_journal/page", query={})["total"] == COUNT + 1
    assert len(owner.call("plans/of_garden")["trees"]) == 1
    assert len(owner.call("outlook/of_work", tree_id=tree_id, job_id=job_id, day=day)["clashes"]) == COUNT + 1

    # On another resting tree they have leave, and copy in a notebook. That's one mail to the owner.
    tree_id = owner.call("trees/add", details={"name": "Momiji", "species": "Maple"})
    feeding_id = owner.call("jobs/add", details={"name": "Feeding", "months": [3], "rest_days": 0})
    helper.call("recording/record", work=work | {"tree_id": tree_id})
    request_id = helper.call("requests/ask", **asking | {"tree_id": tree_id})
    owner.call("requests/approve", id=request_id, seen=[1], reply="")
    for _ in range(COUNT):
        helper.call("recording/record", work=work | {"tree_id": tree_id, "job_id": feeding_id, "day": "2000-01-01"})
    helper.call("recording/report", work=work | {"tree_id": tree_id})

    owner.connection.close()
    entries = owner.call("journal/of_tree", tree_id=tree_id)["entries"]
    assert sum(entry["is_marked"] for entry in entries) == COUNT
    when_ready(lambda: re.findall("Wiring on Momiji has ended", open("log").read())[0])
    when_ready(lambda: re.findall("recorded Feeding on Momiji", open("log").read())[0])
    assert open("log").read().count("recorded Feeding on Momiji") == 1

    # The server keeps a tree's own settings to their limits, whatever the page would send.
    def give(status, **own):
        owner.call("own_settings/update", status, tree_id=tree_id, job_id=feeding_id, change={"was": {}, "now": own})

    give(400, months=[])
    give(400, rest_days=1_826)
    for frequency in [{"days": 0}, {"days": 366}, {"years": 0}, {"years": 11}]:
        give(400, frequency=frequency)
        owner.call("jobs/add", 400, details={"name": "Misting", "months": [3], "rest_days": 0, "frequency": frequency})
    give(200, months=[11, 12, 1], rest_days=1_825, frequency={"years": 10})
    too_soon = owner.call("outlook/of_work", tree_id=tree_id, job_id=feeding_id, day="2009-10-31")["too_soon"]
    assert too_soon == {"last_done": "2000-01-01", "due": "2009-11-01"}


settings = {"ADMIN_EMAIL": "owner@example.com", "ADMIN_PASSWORD": "a-password", "SMTP": "log"}
with open("log", "w") as log:
    server = subprocess.Popen([os.environ["PROGRAM"]], env=os.environ | settings, stdout=log, stderr=log)
    try:
        flood()
    finally:
        server.terminate()
        server.wait()
