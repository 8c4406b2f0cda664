#!/usr/bin/env python3
"""Checks the built server, for what a simulation can't show: real sockets, files and speed."""
import json
import os
import subprocess
import time
import urllib.error
import urllib.request


def start():
    server = subprocess.Popen([os.environ["PROGRAM"]], stdout=subprocess.PIPE)
    assert server.stdout.readline(), "the server didn't start"
    return server


def call(token, method, path, body=None, status=200):
    """Returns the reply's JSON. If no `status` is expected, returns the one that it had."""
    headers = {"content-type": "application/json"}
    if token:
        headers["authorization"] = f"Bearer {token}"
    data = None if body is None else json.dumps(body, ensure_ascii=False, separators=(",", ":")).encode()
    request = urllib.request.Request(os.environ["URL"] + path, data, headers, method=method)
    try:
        response = urllib.request.urlopen(request, timeout=30)
    except urllib.error.HTTPError as refusal:
        response = refusal
    text = response.read()
    if status is None:
        return response.status
    assert response.status == status, (method, path, response.status, text[:500])
    return json.loads(text) if text else None


class Household:
    def __init__(self, token):
        self.token = token
        self.path = "/households/" + call(token, "POST", "/households", {"name": "Home"}, 201)["id"]

    def call(self, method, path, body=None, status=200):
        return call(self.token, method, self.path + path, body, status)

    def define(self, path, **body):
        self.call("PUT", "/" + path, body, 204)

    def add_people(self, count):
        people = [f"p{n}" for n in range(count)]
        for person in people:
            self.define(f"people/{person}", name=person)
        return people

    def add_rules(self, rules, **template):
        """Spreads the rules over 100 templates that all include one another, or have a `when`."""
        keys = [f"t{n}" for n in range(100)]
        for key in keys:
            self.define(f"templates/{key}", name=key)
        for n, key in enumerate(keys):
            self.define(f"templates/{key}", name=key, rules=rules[n::100], **(template or {"includes": keys}))
        return keys

    def exercise(self, label, **trip):
        """Sends a 120-day trip through each of a trip's routes, and returns its first list."""
        began = time.monotonic()
        trip = {"name": label, "start": "2027-01-01", "end": "2027-04-30", **trip}
        first = self.call("POST", "/trips", trip, 201)
        path = "/trips/" + first["id"]
        bag = first["bags"][0]
        line = {"bag": bag["name"], "item": bag["lines"][0]["item"], "person": bag["lines"][0].get("person")}
        self.call("POST", f"{path}/bags/{bag['name']}/done", {"version": 1}, 204)
        self.call("PUT", f"{path}/packed", {**line, "count": 0}, 204)
        self.call("PATCH", path, {"bags": [{"name": "other"}]})
        before = self.call("GET", path)
        assert not before["is_out_of_date"]
        self.call("POST", f"{path}/finish")
        assert self.call("POST", f"{path}/reopen") == before
        print(f"{label}: {time.monotonic() - began:.2f} s")
        return first


def quantities(trip):
    return [line["quantity"] for bag in trip["bags"] for line in bag["lines"]]


def longest_list(home):
    """500 items for 10 people, which is the limit of 5,000 reasons."""
    for n in range(500):
        home.define(f"items/i{n}", name="å" * 80, kind="washable")
    rules = [{"item": f"i{n}", "per": ["person"], "note": "å" * 80} for n in range(500)]
    trip = {"people": home.add_people(10), "templates": home.add_rules(rules), "bags": [{"name": "all"}]}
    first = home.exercise("longest list", **trip, laundry={"every_days": 3})
    assert quantities(first) == [1] * 5000
    assert all(line["why"]["summary"].endswith("isn't per day: 1.") for line in first["bags"][0]["lines"])


def longest_formulas(home):
    """2,000 rules for 25 people, which is the limit of 50,000 tries, with formulas of the longest size."""
    home.define("items/snack", name="Snack", kind="used_up")
    thirds = "+".join(["1/3"] * 49)
    rules = [{"item": "snack", "per": ["person"], "quantity": thirds, "when": thirds + ">1"}] * 2000
    rules[200:] = [{**rules[0], "when": thirds + "<1"}] * 1800
    templates = home.add_rules(rules, when=thirds + ">1")
    trip = home.exercise("longest formulas", people=home.add_people(25), templates=templates)
    assert quantities(trip) == [3267] * 25


def most_washing(home):
    """49,920 needs for one line, with a wash every day."""
    home.define("items/cloth", name="Cloth", kind="washable")
    templates = home.add_rules([{"item": "cloth", "per": ["day"]}] * 416)
    laundry = {"every_days": 1, "drying_days": 119}
    trip = home.exercise("most washing", people=home.add_people(1), templates=templates, laundry=laundry)
    assert quantities(trip) == [416 * 120]


def most_activities(home):
    """500 overlapping activities, each of which reaches 100 templates that the trip has too."""
    home.define("items/ball", name="Ball", kind="shared")
    home.define("items/snack", name="Snack", kind="used_up")
    rules = [{"item": "ball", "per": ["person"]}] * 3 + [{"item": "ball"}] * 3 + [{"item": "snack"}] * 3
    templates = home.add_rules(rules)
    activities = [
        {"name": "a", "templates": ["t0"], "dates": ["2027-01-01"], "from": f"{n // 60:02}:{n % 60:02}"}
        for n in range(500)
    ]
    trip = home.exercise("most activities", people=home.add_people(30), templates=templates, activities=activities)
    assert quantities(trip) == [30 + 500, 3 * 501]


def most_life_vests(home):
    """48,600 tries for one shared line: half of 30 people are on the jetty, and half in 500 activities."""
    home.define("person-fields/paddles", type="flag", default=False)
    people = home.add_people(30)
    for person in people[:15]:
        home.define(f"people/{person}", name=person, fields={"paddles": True})
    home.define("items/vest", name="Life vest", kind="shared")
    jetty = {"item": "vest", "per": ["person", "day"], "when": "not person.paddles"}
    canoe = {"item": "vest", "per": ["person", "activity"], "when": "person.paddles"}
    templates = home.add_rules([jetty] + [canoe] * 3)
    activities = [{"name": "a", "dates": ["2027-01-01"], "from": f"{n // 60:02}:{n % 60:02}"} for n in range(500)]
    trip = home.exercise("most life vests", people=people, templates=templates, activities=activities)
    assert quantities(trip) == [30]


def add_wordy_rules(home):
    """200 rules per person and activity, in which every text takes as many bytes as it can."""
    home.define("items/ball", name="Ball", kind="reusable")
    when = "'{0}'=='{0}'".format("🎒" * 97)
    quantity = "if '{0}'=='{0}' then 1 else 1".format("🎒" * 88)
    rule = {"item": "ball", "per": ["person", "activity"], "quantity": quantity, "when": when, "note": "🎒" * 80}
    return home.add_rules([rule] * 200, when=when)


def far_over_the_limits(home):
    """Such a trip is refused for the limit, and not for want of memory. A saved one can still be read."""
    trip = {"name": "Trip", "start": "2027-01-01", "people": home.add_people(1), "templates": home.add_rules([])}
    trip["activities"] = [{"name": "a"}] * 500
    path = "/trips/" + home.call("POST", "/trips", trip, 201)["id"]
    add_wordy_rules(home)
    assert home.call("GET", path)["is_out_of_date"]

    # Half of the rules are within the limit on tries, and give 50,000 reasons.
    for n in range(50):
        home.define(f"templates/t{n}", name="Empty")
    assert home.call("GET", path)["is_out_of_date"]
    assert "5000 reasons" in home.call("POST", f"{path}/refresh", status=422)["message"]

    trip.update(end="2027-04-30", people=[str(n) for n in range(7500)], activities=[{"name": "a"}] * 4)
    assert "30 people" in home.call("POST", "/trips", trip, 422)["message"]


def slowest_formulas(home):
    """A trip can be reopened though its list now takes longer to work out than a change may."""
    home.define("items/snack", name="Snack", kind="used_up")
    trip = {"name": "Trip", "start": "2027-01-01", "end": "2027-04-30", "people": home.add_people(1)}
    path = "/trips/" + home.call("POST", "/trips", {**trip, "templates": home.add_rules([])}, 201)["id"]
    home.call("POST", f"{path}/finish")
    slow = "46368/75025" + "*1" * 93
    home.add_rules([{"item": "snack", "per": ["day"], "quantity": slow, "when": slow + ">0"}] * 416)
    began = time.monotonic()
    assert home.call("POST", f"{path}/reopen")["is_out_of_date"]
    print(f"slowest formulas: {time.monotonic() - began:.2f} s")


def most_check_marks(home):
    """The longest list is packed again in one new bag after another, and the old ones aren't emptied."""
    items = [f"{n:040}" for n in range(500)]
    for item in items:
        home.define(f"items/{item}", name="🎒" * 80, kind="used_up")
    templates = home.add_rules([{"item": item, "per": ["person"]} for item in items])
    trip = {"name": "Trip", "start": "2027-01-01", "people": home.add_people(10), "templates": templates}
    path = "/trips/" + home.call("POST", "/trips", trip, 201)["id"]
    bags, statuses = [f"{n:040}" for n in range(20)], []
    for version, bag in enumerate(bags, 2):
        assert home.call("PATCH", path, {"bags": [{"name": bag}]}, None) == 200
        seen = {"version": version}
        statuses.append(home.call("POST", f"{path}/bags/{bag}/done", seen, None))
    assert statuses == [204] * 2 + [409] * 18, statuses

    # Emptying the old bags makes room.
    for bag in bags[:2] + bags[-1:]:
        home.call("POST", f"{path}/bags/{bag}/done", seen, 204)
    assert home.call("GET", path)["to_do"] == {"add": [], "remove": []}


def wordiest_lists(home):
    """Each request has about 1 kB, and gives a list that takes 18 MB of memory."""
    trip = {"name": "Trip", "start": "2027-01-01", "people": home.add_people(25), "templates": add_wordy_rules(home)}
    trip["activities"] = [{"name": "🎒" * 80}]
    statuses = [home.call("POST", "/trips", trip, None) for _ in range(8)]
    assert statuses == [201] * 5 + [409] * 3, statuses

    path = "/trips/" + home.call("GET", "/trips")["trips"][0]["id"]
    home.call("POST", f"{path}/bags/p0/done", {"version": 1}, 204)
    home.call("POST", f"{path}/finish")
    home.call("POST", f"{path}/reopen")
    home.call("DELETE", path, status=204)
    home.call("POST", "/trips", trip, 201)


def most_trips(home):
    """Years of preschool: 2,000 trips with 100,000 reasons, each on its own line, have to fit."""
    home.define("person-fields/age", type="number", default=3)
    items = [f"extra-wool-socks-{n}" for n in range(25)]
    for item in items:
        home.define(f"items/{item}", name="Extra wool socks, marked with a name", kind="washable")
    rule = {"per": ["person", "day"], "quantity": "if weather.low < -10 then 2 else 1", "when": "person.age < 6"}
    rules = [{**rule, "item": item, "note": "The teachers want these on the shelf"} for item in items]
    home.define("templates/preschool-winter", name="Preschool", when="weather.low < 5", rules=rules)
    trip = {"name": "Preschool", "start": "2027-01-01", "people": home.add_people(2)}
    trip.update(templates=["preschool-winter"], weather={"low": -3, "high": 2})
    for _ in range(2000):
        home.call("POST", "/trips", trip, 201)


def fullest_destinations(home):
    """20 destinations that each fill a request, and 20 of the longest lists, which all hold things at one."""
    began = time.monotonic()
    people, items = home.add_people(10), [f"i{n}" for n in range(500)]
    for n, item in enumerate(items):
        owned_by = {person: 20 for person in people} if n < 120 else {}
        home.define(f"items/{item}", name=item, kind=["used_up", "washable"][n % 2], owned=8000, owned_by=owned_by)
    templates = home.add_rules([{"item": item, "per": ["person"], "quantity": 2} for item in items])
    things = [{"item": item, "count": 400} for item in items]
    things += [{"item": item, "person": person, "count": 1} for item in items[:120] for person in people]
    for n in range(20):
        home.define(f"destinations/d{n}", name="Cabin", things=things)

    trip = {"name": "Trip", "start": "2027-01-01", "end": "2027-04-30", "people": people, "templates": templates}
    all_missing = home.call("POST", "/trips", trip, 201)
    assert [len(missing["kept_at"]) for missing in all_missing["missing"]] == [20] * 5000
    home.call("DELETE", "/trips/" + all_missing["id"], status=204)

    for _ in range(20):
        last = home.call("POST", "/trips", {**trip, "destination": "d0"}, 201)
    path = "/trips/" + last["id"]
    assert quantities(last) == [0] * 5000 and not home.call("GET", path)["is_out_of_date"]
    home.call("POST", f"{path}/bags/p0/done", {"version": 1}, 204)
    home.call("POST", f"{path}/refresh")
    before = home.call("GET", "/setup"), home.call("GET", path)
    home.call("POST", f"{path}/finish")
    reopened = home.call("POST", f"{path}/reopen")
    assert (home.call("GET", "/setup"), reopened) == before
    assert home.call("POST", f"{path}/finish")["is_finished"]
    setup = home.call("GET", "/setup")
    assert [setup["items"][item]["owned"] for item in items] == [7980, 8000] * 250
    assert [kept["count"] for kept in setup["destinations"]["d0"]["things"][:500]] == [380, 400] * 250

    home.call("DELETE", "/people/p0", status=204)
    home.call("DELETE", "/destinations/d1", status=204)
    print(f"fullest destinations: {time.monotonic() - began:.2f} s")


def most_shortages(home):
    """20 of the longest lists hold things at a destination that's then emptied, so every line looks further."""
    people, items = home.add_people(10), [f"{n:040}" for n in range(500)]
    for item in items:
        home.define(f"items/{item}", name="Diapers", kind="used_up", owned=400, owned_by={p: 1 for p in people})
    templates = home.add_rules([{"item": item, "per": ["person"], "quantity": 3} for item in items])
    home.define("destinations/d", name="Cabin", things=[{"item": item, "count": 400} for item in items])
    trip = {"name": "Trip", "start": "2027-01-01", "people": people, "templates": templates, "destination": "d"}
    ids = [home.call("POST", "/trips", trip, 201)["id"] for _ in range(20)]
    home.define("destinations/d", name="Cabin", things=[{"item": item, "count": 5} for item in items])
    before = home.call("GET", "/setup")

    # The first 13 take all but 20 of each item.
    began = time.monotonic()
    for id in ids:
        home.call("POST", f"/trips/{id}/finish")
    assert [item["owned"] for item in home.call("GET", "/setup")["items"].values()] == [0] * 500
    assert ids[-1] in home.call("POST", f"/trips/{ids[0]}/reopen", status=409)["message"]
    for id in reversed(ids):
        home.call("POST", f"/trips/{id}/reopen")
    assert home.call("GET", "/setup") == before
    print(f"most shortages: {time.monotonic() - began:.2f} s")


server = start()
try:
    token = call(None, "POST", "/join", {"name": "erik", "password": "a long password"})["token"]
    saved = {}
    for case in [longest_list, longest_formulas, most_washing, most_activities, most_life_vests]:
        home = Household(token)
        case(home)
        path = home.path + "/trips/" + home.call("GET", "/trips")["trips"][0]["id"]
        saved[path] = call(token, "GET", path)

    for case in [
        far_over_the_limits, slowest_formulas, most_check_marks, most_trips, wordiest_lists, fullest_destinations,
        most_shortages,
    ]:
        home = Household(token)
        case(home)
        home.call("DELETE", "", status=204)

    # The lists and their check marks are really on the disk.
    server.kill()
    server.wait()
    server = start()
    for path, trip in saved.items():
        assert call(token, "GET", path) == trip, "a trip changed in a restart"

    server.terminate()
    assert server.wait(10) == 0, "the server didn't stop cleanly"
finally:
    server.kill()
    server.wait()
