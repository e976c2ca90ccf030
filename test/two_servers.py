#!/usr/bin/env python3
# Runs two copies of the built server on one database: races charges between them, kills one,
# sends the largest plan and filters that the limits allow, and races removals, top-ups, moves of
# the billing day, filters and admins. It needs the program's path in PROGRAM, two free ports from
# PORT, and an empty database in DATABASE_URL.
import http.client
import json
import os
import subprocess
import time
from concurrent.futures import ThreadPoolExecutor
from datetime import date, timedelta

PORTS = [int(os.environ["PORT"]), int(os.environ["PORT"]) + 1]
PASSWORD = "a password for tests"
MOST_BYTES = 10**15
servers = {}


def request(token, method, path, body=None, port=PORTS[0]):
    """Returns the reply's status and its JSON."""
    headers = {"Content-Type": "application/json"}
    if token:
        headers["Authorization"] = f"Bearer {token}"
    connection = http.client.HTTPConnection("127.0.0.1", port, timeout=60)
    try:
        connection.request(method, path, None if body is None else json.dumps(body), headers)
        response = connection.getresponse()
        text = response.read()
    finally:
        connection.close()
    return response.status, json.loads(text) if text.startswith(b"{") else None


def call(token, method, path, body=None, port=PORTS[0]):
    """Returns the reply's JSON, which has to be a success."""
    status, reply = request(token, method, path, body, port)
    assert status < 300, (method, path, status, reply)
    return reply


def start(port):
    settings = {"PORT": str(port), "ADMIN_NAME": "admin", "ADMIN_PASSWORD": PASSWORD}
    with open(f"server-{port}.log", "a") as log:
        servers[port] = subprocess.Popen([os.environ["PROGRAM"]], env={**os.environ, **settings}, stderr=log)
    while servers[port].poll() is None:
        try:
            return call(None, "GET", "/healthz", port=port)
        except ConnectionRefusedError:
            time.sleep(0.05)
    raise AssertionError("the server didn't start: " + open(f"server-{port}.log").read())


class Plan:
    def __init__(self, limit):
        new = {"holder_id": holder["id"], "billing_day": 1 if time.gmtime().tm_mday in range(5, 25) else 15}
        self.path = f"/plans/{call(admin, 'POST', '/plans', new)['id']}"
        self.root = call(admin, "PUT", f"{self.path}/allowances/domestic", {"limit_bytes": limit})["id"]

    def add(self, kind, **fields):
        return call(holder["token"], "POST", f"{self.path}/{kind}", fields)["id"]

    def used(self):
        return {quota["id"]: quota["used_bytes"] for quota in call(holder["token"], "GET", self.path)["quotas"]}

    def listed(self, kind):
        page = call(admin, "GET", f"{self.path}/{kind}")
        items = page["items"]
        while page.get("next"):
            page = call(admin, "GET", f"{self.path}/{kind}?after={page['next']}")
            items += page["items"]
        return items

    def events(self):
        return self.listed("events")


def send(event_id, member, size, port=PORTS[0], traits={"roaming": False}):
    return call(meter_key, "POST", "/events", {"id": event_id, "member_id": member, "bytes": size, "traits": traits}, port)


def race_and_kill():
    """Offers 4,000 bytes to a plan of 3,000. Each event goes to both servers, and one of them dies."""
    plan = Plan(3000)
    pool = plan.add("pools", parent_id=plan.root, name="Teens", limit_bytes=1200)
    members = [plan.add("members", name=f"Member {i}") for i in range(4)]
    for i, member in enumerate(members):
        plan.add("caps", parent_id=pool if i < 2 else plan.root, member_id=member, limit_bytes=1000)

    def attempt(n):
        event, port = n // 2, PORTS[n % 2]
        if n == 301:
            servers[port].kill()
        try:
            return send(f"race-{event}", members[event % 4], 10, port)["outcome"]
        except (OSError, http.client.HTTPException):
            assert port == PORTS[1]
            return send(f"race-{event}", members[event % 4], 10)["outcome"]

    with ThreadPoolExecutor(16) as threads:
        outcomes = list(threads.map(attempt, range(800)))
    assert outcomes[0::2] == outcomes[1::2]
    assert outcomes[0::2].count("charged") == 300

    servers[PORTS[1]].wait()
    start(PORTS[1])
    assert send("race-0", members[0], 10, PORTS[1]) == {"outcome": "charged", "is_repeat": True}
    used, events = plan.used(), plan.events()
    assert len(events) == 400 and used[plan.root] == 3000 and used[pool] <= 1200
    for quota, total in used.items():
        assert total == sum(e["bytes"] for e in events if e["outcome"] == "charged" and quota in e["path"])


def race_removals():
    """Removes a member through one server, while their events go to both."""
    plan = Plan(MOST_BYTES)
    answers = {}
    for turn in range(20):
        member = plan.add("members", name="Tam")
        plan.add("caps", parent_id=plan.root, member_id=member, limit_bytes=1000)

        def attempt(n):
            if n == 8:
                call(holder["token"], "DELETE", f"{plan.path}/members/{member}")
            receipt = send(f"removal-{turn}-{n}", member, 1, PORTS[n % 2])
            answers[f"removal-{turn}-{n}"] = receipt.get("reason", receipt["outcome"])

        with ThreadPoolExecutor(8) as threads:
            list(threads.map(attempt, range(20)))

    assert set(answers.values()) == {"charged", "member_removed"}
    assert {event["id"]: event.get("reason", event["outcome"]) for event in plan.events()} == answers
    assert plan.used() == {plan.root: list(answers.values()).count("charged")}


def race_top_ups():
    """Sends each top-up to both servers, and then races its withdrawal with a charge that needs it."""
    plan = Plan(0)
    member = plan.add("members", name="Tam")
    plan.add("caps", parent_id=plan.root, member_id=member, limit_bytes=1000)
    path = f"{plan.path}/allowances/domestic/top-ups"
    statuses = []
    with ThreadPoolExecutor(2) as threads:
        for turn in range(50):
            new = {"reference": f"t{turn}", "bytes": 10}
            replies = list(threads.map(lambda port: request(admin, "POST", path, new, port), PORTS))
            assert sorted(status for status, _ in replies) == [200, 201] and replies[0][1] == replies[1][1]

            charge = threads.submit(send, f"top-up-{turn}", member, 10, PORTS[turn % 2])
            withdrawal = threads.submit(request, admin, "DELETE", f"{path}/{replies[0][1]['id']}", None, PORTS[1 - turn % 2])
            result = (charge.result()["outcome"], withdrawal.result()[0])
            assert result in [("charged", 409), ("refused", 204)], result
            statuses.insert(0, "live" if result[0] == "charged" else "withdrawn")

    assert [top_up["status"] for top_up in plan.listed("top-ups")] == statuses
    root = call(admin, "GET", plan.path)["quotas"][0]
    assert root["top_up_bytes"] == root["used_bytes"] == 10 * statuses.count("live")


def race_moves():
    """Moves the billing day through both servers, among charges, and then moves it back."""
    plan = Plan(1000)
    member = plan.add("members", name="Tam")
    plan.add("caps", parent_id=plan.root, member_id=member, limit_bytes=1000)
    sold = call(admin, "GET", plan.path)
    first_end = date.fromisoformat(sold["resets_at"][:10])

    def attempt(n):
        call(holder["token"], "PATCH", plan.path, {"billing_day": 31 - n % 31, "allow_long_cycle": True}, PORTS[n % 2])
        assert send(f"move-{n}", member, 1, PORTS[1 - n % 2])["outcome"] == "charged"
        shown = call(admin, "GET", plan.path)
        day, end = shown["billing_day"], date.fromisoformat(shown["resets_at"][:10])
        assert end.day == day or (end.day < day and (end + timedelta(1)).day == 1), shown
        assert shown["cycle"] == 1 and first_end <= end < first_end + timedelta(31), shown

    with ThreadPoolExecutor(8) as threads:
        list(threads.map(attempt, range(124)))

    call(holder["token"], "PATCH", plan.path, {"billing_day": sold["billing_day"]})
    assert call(admin, "GET", plan.path)["resets_at"] == sold["resets_at"]
    assert list(plan.used().values()) == [124, 124]


def race_last_filters():
    """Deletes or replaces the last two counting filters at once, each through a server of its own."""
    def take_away(i, filter_id, is_deleted):
        method, body = ("DELETE", None) if is_deleted else ("PUT", {**everything, "allowance": "unsold", "allow_unsold": True})
        status, reply = request(admin, method, f"/filters/{filter_id}", body, PORTS[i])
        return status, reply and reply["code"]

    [left] = [item["id"] for item in call(admin, "GET", "/filters")["items"]]
    with ThreadPoolExecutor(2) as threads:
        for turn in range(100):
            ids, ways = [left, call(admin, "POST", "/filters", everything)["id"]], [turn % 2 == 0, turn % 4 < 2]
            answers = list(threads.map(take_away, [0, 1], ids, ways))
            assert sorted(answers) == [(204, None), (409, "last_filter")], answers
            gone = answers.index((204, None))
            if not ways[gone]:
                call(admin, "DELETE", f"/filters/{ids[gone]}")
            left = ids[1 - gone]
            assert call(admin, "GET", "/filters")["items"] == [{**everything, "id": left}]


def largest():
    """Charges through 200 levels, after 99 filters of 1,000 characters, and is refused by them all.
    All but the root owe their headroom to a top-up, and have a booking."""
    name = "😀" * 100
    slow = ('app like "%😀%😀%😀%x" or ' * 60)[:1000].rsplit(" or ", 1)[0].ljust(1000)
    for _ in range(99):
        call(admin, "POST", "/filters", {"name": name, "priority": 0, "condition": slow, "effect": "exclude"})

    counting, began = call(admin, "GET", "/filters")["items"][-1], time.time()
    assert request(admin, "DELETE", f"/filters/{counting['id']}")[1]["code"] == "last_filter"
    print(f"finding that the last of 100 filters is needed took {time.time() - began:.3f} s")

    plan = Plan(MOST_BYTES)
    member = [plan.add("members", name=name) for _ in range(50)][-1]
    parent = plan.root
    for _ in range(198):
        parent = plan.add("pools", parent_id=parent, name=name, limit_bytes=MOST_BYTES)
    plan.add("caps", parent_id=parent, member_id=member, limit_bytes=MOST_BYTES)
    for quota in list(plan.used())[1:]:
        path, new = f"{plan.path}/quotas/{quota}", {"reference": str(quota).rjust(128, "x"), "bytes": MOST_BYTES}
        call(holder["token"], "PATCH", path, {"limit_bytes": 0})
        top_up = call(holder["token"], "POST", f"{path}/top-ups", new)
        call(holder["token"], "PUT", f"{path}/next-limit", {"limit_bytes": MOST_BYTES})

    traits = {"roaming": False, "app": name, "category": name, "country": name}
    began = time.time()
    assert send("x" * 128, member, MOST_BYTES, traits=traits)["outcome"] == "charged"
    print(f"the largest charge took {time.time() - began:.3f} s")
    assert list(plan.used().values()) == [MOST_BYTES] * 200
    quotas, began = call(admin, "GET", plan.path)["quotas"], time.time()
    call(holder["token"], "PATCH", plan.path, {"billing_day": 31, "allow_long_cycle": True})
    print(f"moving the largest plan's day took {time.time() - began:.3f} s")
    assert call(admin, "GET", plan.path)["quotas"] == quotas
    for i in range(100):
        assert send(f"over-{i}", member, MOST_BYTES, traits=traits)["reason"] == "no_headroom"
    assert [len(event["shortfalls"]) for event in plan.events()] == [200] * 100 + [0]
    assert request(holder["token"], "DELETE", f"{path}/top-ups/{top_up['id']}")[1]["code"] == "below_usage"
    assert [(item["bytes"], item["name"]) for item in plan.listed("top-ups")] == [(MOST_BYTES, name)] * 199


def race_dismissals():
    """Two admins lower each other at once, each through a server of their own."""
    people = [call(None, "POST", path, {"name": name, "password": PASSWORD}) for path, name in [("/login", "admin"), ("/signup", "bea")]]

    def give_other(i, role):
        path = f"/accounts/{people[1 - i]['id']}/role"
        return request(people[i]["token"], "PUT", path, {"role": role, "password": PASSWORD}, PORTS[i])[0]

    left = 0
    for _ in range(10):
        assert give_other(left, "admin") == 204
        with ThreadPoolExecutor(2) as threads:
            statuses = list(threads.map(give_other, [0, 1], ["holder"] * 2))
        assert sorted(statuses) == [204, 403], statuses
        left = statuses.index(204)
        for port in PORTS:
            assert call(people[left]["token"], "GET", "/accounts?name=" + people[left]["name"], port=port)["role"] == 3
            assert request(people[1 - left]["token"], "GET", "/filters", port=port)[0] == 403


try:
    for port in PORTS:
        start(port)
    admin = call(None, "POST", "/login", {"name": "admin", "password": PASSWORD})["token"]
    holder = call(None, "POST", "/signup", {"name": "ann", "password": PASSWORD})
    meter = call(admin, "POST", "/meters", {"name": "North"})["id"]
    meter_key = call(admin, "POST", f"/meters/{meter}/keys", {"password": PASSWORD})["key"]
    everything = {"name": "All", "priority": 1, "condition": "true", "effect": "count", "allowance": "domestic"}
    call(admin, "POST", "/filters", {**everything, "allow_unsold": True})
    race_and_kill()
    race_removals()
    race_top_ups()
    race_moves()
    race_last_filters()
    largest()
    race_dismissals()
finally:
    for server in servers.values():
        server.kill()
