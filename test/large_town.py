#!/usr/bin/env python3
"""Fills the built server with a large town, and then a crowded one, and reads each back."""
import http.client
import json
import os
import re
import subprocess
import time
from datetime import date, timedelta
from pathlib import Path

STREETS, LINES_IN_EACH, LINES_IN_FULL_STREET = 300, 10, 40
PASSWORD = "a-long-password-for-this-test"
LOG = Path("server.log")

# The names are as long as they can be, in characters of four bytes.
ENGINEER_NAME, LINE_NAME = "🚧" * 100, "🚧" * 60

# All the calls share this, since a connection for each would use up the machine's ports.
connection = http.client.HTTPConnection("127.0.0.1", int(os.environ["PORT"]), timeout=30)


def eventually(attempt):
    for _ in range(600):
        try:
            if found := attempt():
                return found
        except ConnectionError:
            connection.close()
        time.sleep(0.1)
    raise TimeoutError(LOG.read_text()[-2000:])


class Client:
    cookie = ""

    def call(self, export, status=200, **arguments):
        headers = {"content-type": "application/json", "origin": os.environ["URL"], "cookie": self.cookie}
        connection.request("POST", f"/_calls/{export}", json.dumps(arguments), headers)
        reply = connection.getresponse()
        body = reply.read()
        assert reply.status == status, (export, reply.status, body)
        self.cookie = reply.getheader("set-cookie", self.cookie).split(";")[0]
        return json.loads(body)


def signed_in(email):
    client = Client()
    client.call("account/sign_in", email=email, password=PASSWORD)
    return client


def invite_engineer(chief):
    chief.call("people/invite", name=ENGINEER_NAME, email="mona@example.com", role="water")
    link = eventually(lambda: re.search(r"/reset#([\w.-]+)", LOG.read_text()))
    Client().call("reset/set_password", code=link[1], password=PASSWORD)
    return signed_in("mona@example.com")


def add_street(chief, engineer, name, positions):
    street = chief.call("streets/add", street=dict(name=name, width=60, sidewalk=5, ground="sand"))
    place_lines(engineer, street, positions)


def place_lines(engineer, street, positions):
    for position in positions:
        plan = dict(name=LINE_NAME, position=position, depth=1, size=200, walls="sloped", date="2999-01-01")
        plan["work_days"] = 365
        engineer.call("lines/place", street_id=street, plan=plan)


def check_large_town(chief, mona):
    for number in range(STREETS):
        add_street(chief, mona, f"Road {number}", [5 + 5 * i for i in range(LINES_IN_EACH)])
    add_street(chief, mona, "Full Street", [30] * LINES_IN_FULL_STREET)

    began = time.monotonic()
    town, open_count = mona.call("sections/all"), mona.call("sections/my_open_count")
    print(f"The town and its clashes were read in {time.monotonic() - began:.3f} s.")
    assert sum(len(it["lines"]) for it in town) == STREETS * LINES_IN_EACH + LINES_IN_FULL_STREET

    # Each pair in the full street is too close, and also has no order.
    assert open_count == LINES_IN_FULL_STREET * (LINES_IN_FULL_STREET - 1), open_count


def check_crowded_town(chief, mona):
    """Fills each street up, with lines that are all in one spot that was free."""
    pile = LINES_IN_FULL_STREET - LINES_IN_EACH
    for street in mona.call("sections/all"):
        place_lines(mona, street["id"], [57] * (LINES_IN_FULL_STREET - len(street["lines"])))

    expected = STREETS * pile * (pile - 1) + LINES_IN_FULL_STREET * (LINES_IN_FULL_STREET - 1)
    for reader in chief, mona:
        town = reader.call("sections/all")
        assert [len(it["lines"]) for it in town] == [LINES_IN_FULL_STREET] * (STREETS + 1)
        assert reader.call("sections/get", id=town[0]["id"])["section"] == town[0]
        assert reader.call("diary/page", street_id=town[0]["id"], cursor="")["entries"]
        assert reader.call("sections/my_open_count") == expected
        first_page = reader.call("sections/my_clashes", page=1)
        assert (len(first_page["troubles"]), first_page["page_count"]) == (10, 31)


def check_open_trenches(chief, mona):
    """Asks for the most ground between trenches, which are all 3.3 m wide and open on the same days."""
    before, was = chief.call("sections/my_open_count"), chief.call("rulebook/get")["standards"]
    chief.call("rulebook/update", change=dict(was=was, now=dict(was, digging=dict(was["digging"], ground_between=10))))

    # Those that are 5 or 10 m apart now clash, and so does the pile with the two that are nearest.
    in_each = (LINES_IN_EACH - 1) + (LINES_IN_EACH - 2) + 2 * (LINES_IN_FULL_STREET - LINES_IN_EACH)
    began = time.monotonic()
    assert mona.call("sections/my_open_count") == before + STREETS * in_each
    print(f"The crowded town's clashes were counted in {time.monotonic() - began:.3f} s.")
    assert len(mona.call("sections/my_clashes", page=31)["troubles"]) == 1


def check_days_in_doubt(chief, mona):
    """Lays the full street's lines, each on the day before the last, and then settles their days."""
    [street] = [it for it in mona.call("sections/all") if it["street"]["name"] == "Full Street"]
    pairs = LINES_IN_FULL_STREET * (LINES_IN_FULL_STREET - 1) // 2
    elsewhere = chief.call("sections/my_open_count") - 2 * pairs
    days = [str(date(2020, 3, 1) - timedelta(days=i)) for i in range(LINES_IN_FULL_STREET)]
    for line, day in zip(street["lines"], days):
        mona.call("lines/record_laid", street_id=street["id"], id=line["id"], seen=line["plan"], day=day)
    assert chief.call("sections/my_open_count") == elsewhere + pairs

    for line, day in zip(street["lines"], days):
        seen = dict(street_id=street["id"], id=line["id"], seen=day)
        chief.call("laying_days/confirm", **seen)
        chief.call("laying_days/correct", **seen, day="2020-03-01", reason="🚧" * 10_000)
    assert chief.call("sections/my_open_count") == elsewhere
    assert len(mona.call("diary/page", street_id=street["id"], cursor="")["entries"]) == 10


def check_boundaries(chief):
    """Takes 2 m off the left of every street, which are all full, and gives it back."""
    town, open_count = chief.call("sections/all"), chief.call("sections/my_open_count")
    began = time.monotonic()
    for it in town:
        change = dict(was=it["street"], now=dict(it["street"], width=58))
        chief.call("streets/update", id=it["id"], change=change, side="left")
    print(f"{len(town)} full streets were narrowed on the left in {time.monotonic() - began:.3f} s.")

    def positions(streets):
        return [line["plan"]["position"] for it in streets for line in it["lines"]]

    assert positions(chief.call("sections/all")) == [position - 2 for position in positions(town)]
    assert chief.call("sections/my_open_count") == open_count
    for it in town:
        change = dict(was=dict(it["street"], width=58), now=it["street"])
        chief.call("streets/update", id=it["id"], change=change, side="left")
    assert chief.call("sections/all") == town


def check_bare_numbers(chief, mona):
    """Edits each line of a full street whose left boundary has moved, with and without saying so."""
    [it] = [it for it in mona.call("sections/all") if it["street"]["name"] == "Road 0"]
    narrow = dict(it["street"], width=58)
    chief.call("streets/update", id=it["id"], change=dict(was=it["street"], now=narrow), side="left")
    for line in mona.call("sections/get", id=it["id"])["section"]["lines"]:
        bare = line["plan"]
        stated = dict(bare, position=f"{bare['position']:.2f} (-2.00 on the left)")
        edit = dict(street_id=it["id"], id=line["id"])
        refusal = mona.call("lines/update", status=400, **edit, change=dict(was=bare, now=dict(bare, depth=2)))
        assert "Reload the page" in refusal["message"], refusal
        mona.call("lines/update", **edit, change=dict(was=stated, now=dict(stated, depth=2)))

    chief.call("streets/update", id=it["id"], change=dict(was=narrow, now=it["street"]), side="left")
    plans = [line["plan"] for line in mona.call("sections/get", id=it["id"])["section"]["lines"]]
    assert plans == [dict(line["plan"], depth=2) for line in it["lines"]]


def check_leaver(chief):
    [mona] = [it for it in chief.call("people/list") if it["role"] == "water"]
    chief.call("people/set_disabled", id=mona["id"], is_disabled=True)
    began = time.monotonic()
    leavers = chief.call("handover/leavers")
    print(f"The lines that wait for a handover were counted in {time.monotonic() - began:.3f} s.")
    assert [it["line_count"] for it in leavers] == [(STREETS + 1) * LINES_IN_FULL_STREET]


settings = dict(os.environ, ADMIN_EMAIL="chief@example.com", ADMIN_PASSWORD=PASSWORD, SMTP="log")
with LOG.open("w") as log:
    server = subprocess.Popen([os.environ["PROGRAM"]], env=settings, stdout=log, stderr=log)
try:
    chief = eventually(lambda: signed_in("chief@example.com"))
    mona = invite_engineer(chief)
    check_large_town(chief, mona)
    check_crowded_town(chief, mona)
    check_open_trenches(chief, mona)
    check_days_in_doubt(chief, mona)
    check_bare_numbers(chief, mona)
    check_leaver(chief)
    check_boundaries(chief)
finally:
    server.terminate()
    server.wait()
