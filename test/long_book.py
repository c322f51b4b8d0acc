#!/usr/bin/env python3
"""Writes a year of handovers and notices through the built server, kills it, and reads the book back."""
import contextlib
import http.client
import json
import os
import pathlib
import re
import socket
import subprocess
import time
import uuid

PORT = int(os.environ["PORT"])
LOG = pathlib.Path("server.log")
HANDOVERS = 3 * 365
PASSWORD = "a-long-test-password"
WHISTLE, TELEPHONE = 4, 5
LOST = 100
FLOOD = 2000
BADR_THEN = "badr (badr@example.com)"


def wait_for(find):
    for _ in range(600):
        with contextlib.suppress(ConnectionError):
            if found := find():
                return found
        time.sleep(0.05)
    raise TimeoutError("the server didn't answer")


@contextlib.contextmanager
def serving():
    settings = {
        "PORT": str(PORT),
        "DATA": "data",
        "SMTP": "log",
        "ADMIN_EMAIL": "admin@example.com",
        "ADMIN_PASSWORD": PASSWORD,
    }
    with LOG.open("w") as log:
        server = subprocess.Popen([os.environ["PROGRAM"]], env=settings, stdout=log, stderr=log)
    try:
        wait_for(lambda: socket.create_connection(("127.0.0.1", PORT))).close()
        yield
    finally:
        server.kill()
        server.wait()


class Client:
    def __init__(self):
        self.cookies = {}

    def call(self, export, /, **arguments):
        headers = {
            "content-type": "application/json",
            "origin": f"http://127.0.0.1:{PORT}",
            "idempotency-key": uuid.uuid4().hex,
            "cookie": "; ".join(self.cookies.values()),
        }
        link = http.client.HTTPConnection("127.0.0.1", PORT, timeout=30)
        with contextlib.closing(link):
            link.request("POST", f"/_calls/{export}", json.dumps(arguments), headers)
            reply = link.getresponse()
            body = reply.read()
        assert reply.status < 300, (export, reply.status, body)
        for cookie in reply.headers.get_all("set-cookie", []):
            self.cookies[cookie.split("=")[0]] = cookie.split(";")[0]
        return json.loads(body or "null")


def as_inspector():
    inspector = Client()
    inspector.call("account/sign_in", email="admin@example.com", password=PASSWORD)
    return inspector


def joined(name):
    keeper = Client()
    details = {"name": name, "email": f"{name}@example.com", "password": PASSWORD}
    keeper.call("account/join", **details, code=None)
    mail = wait_for(lambda: re.search(rf'to "{name}@.*\n.*mail: +(\S+)\n', LOG.read_text()))
    keeper.call("account/join", **details, code=mail[1])
    return keeper


def save_list(keeper, crossing, number):
    """The telephone fails in the second shift and is later lost. The whistle strays every tenth."""
    mine = keeper.call("lists/mine", id=crossing)
    entries = [{**entry, "condition": "good"} for entry in mine["entries"]]
    if number >= 2:
        entries[TELEPHONE]["condition"] = "faulty" if number < LOST else "missing"
    if number % 10 == 0:
        entries[WHISTLE]["condition"] = "missing"
    change = {"was": mine["entries"], "now": entries}
    keeper.call("lists/save", id=crossing, handover_id=mine["handover_id"], change=change)


def raise_notice(keeper, crossing):
    keeper.call("notices/raise", id=crossing, item_id=WHISTLE, condition="missing", note="ع" * 200)


def change_name_often(keeper, name):
    """He ends as "Badr Hassan", and the book has to go on calling him by his first name, with his address."""
    for new_name in [name.upper(), name] * (FLOOD // 2) + ["Badr Hassan"]:
        name = keeper.call("account/change_name", change={"was": name, "now": new_name})


def write_book():
    inspector = as_inspector()
    crossing = inspector.call("setup/open_crossing", sign={"name": "Mit Ghamr", "place": ""})
    keepers = [joined("amr"), joined("badr")]
    ids = {person["name"]: person["id"] for person in inspector.call("people/list")}
    keeper_ids = [ids["amr"], ids["badr"]]
    for keeper_id in keeper_ids:
        inspector.call("roster/post", id=crossing, keeper_id=keeper_id)
    nobody = {"shift": 1, "keeper_id": None}
    inspector.call("roster/put_on_duty", id=crossing, seen=nobody, keeper_id=ids["amr"])

    for number in range(1, HANDOVERS + 1):
        if number % 5 == 0:
            raise_notice(keepers[(number - 1) % 2], crossing)
        duty = {"shift": number, "keeper_id": keeper_ids[(number - 1) % 2]}
        incoming_id = keeper_ids[number % 2]
        keepers[0].call("handovers/begin", id=crossing, seen=duty, incoming_id=incoming_id)
        for keeper in keepers:
            save_list(keeper, crossing, number)

    for _ in range(FLOOD):
        raise_notice(keepers[HANDOVERS % 2], crossing)
    change_name_often(keepers[1], "badr")
    return crossing


def read_book(crossing):
    inspector = as_inspector()
    began = time.monotonic()
    telephone, *whistles = inspector.call("faults/history", id=crossing)
    print(f"A year's faults were read in {time.monotonic() - began:.3f} s.")
    assert telephone["shifts"] == HANDOVERS - 1, telephone
    assert (telephone["origin"]["number"], telephone["origin"]["keepers"]) == (2, [BADR_THEN])
    assert telephone["origin"]["missing_since"] == LOST, telephone
    assert [whistle["shifts"] for whistle in whistles] == [1] * (HANDOVERS // 10)
    assert all(whistle["origin"]["first_noticed"]["keeper"] == BADR_THEN for whistle in whistles)
    notices = inspector.call("notices/history", id=crossing)
    assert len(notices) == HANDOVERS // 5 + FLOOD
    assert {notice["keeper"] for notice in notices} == {"amr", BADR_THEN}
    assert inspector.call("handovers/status", id=crossing)["on_duty"] == "Badr Hassan"


def mend_whistle(crossing):
    """One repair closes all of the last shift's notices, and taking it back reopens them."""
    inspector = as_inspector()

    def whistle():
        return inspector.call("crossings/standings", id=crossing)[WHISTLE]

    target = whistle()["target"]
    inspector.call("repairs/record", target=target, previous_id=None, remedy="replaced", note="")
    assert whistle()["notices"] == []
    inspector.call("repairs/take_back", target=target, repair_id=whistle()["repair"]["id"])
    assert [notice["number"] for notice in whistle()["notices"]] == list(range(1, FLOOD + 1))


with serving():
    crossing_id = write_book()
with serving():
    read_book(crossing_id)
    mend_whistle(crossing_id)
