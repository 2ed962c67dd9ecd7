#!/usr/bin/env python3
# Reports on a large fleet's quarter, and closes it on one copy of the server while drivers write
# to another. Then sets a time zone, closes a quarter in which every leg is missing, and amends both.
# Last, it fills the line of writes that wait.
import json, os, subprocess, sys, threading, time, urllib.error, urllib.request

TOKEN = "a token for the large fleet"
PORT = int(os.environ["PORT"])
TRUCKS, BUSIEST = 500, 60_000
ENTRIES_EACH = int(sys.argv[1]) if sys.argv[1:] else 210  # slow/full_fleet.sh raises this.


def call(method, path, body=None, port=PORT):
    request = urllib.request.Request(
        f"http://127.0.0.1:{port}{path}", json.dumps(body).encode() if body else None,
        {"authorization": f"Bearer {TOKEN}", "content-type": "application/json"}, method=method)
    try:
        reply = urllib.request.urlopen(request, timeout=120)
    except urllib.error.HTTPError as refusal:
        reply = refusal
    return reply.status, json.loads(reply.read() or "null")


def expect(status, method, path, body=None):
    started = time.time()
    found, reply = call(method, path, body)
    assert found == status, (method, path, found, reply)
    if path.startswith("/quarters") and method != "PUT":
        print(f"{method} {path}: {time.time() - started:.1f} s")
    return reply


def wait_for(port):
    for _ in range(300):
        try:
            return urllib.request.urlopen(f"http://127.0.0.1:{port}/healthz")
        except OSError:
            time.sleep(0.1)
    raise SystemExit("the server didn't start")


# Each truck fills up in Texas, drives 100 miles to the border, 100 in Oklahoma and 100 back.
# The triggers are off only for this load, which they'd make 15 s longer.
def load_fleet():
    subprocess.run(["psql", "-q", "-v", "ON_ERROR_STOP=1", os.environ["DATABASE_URL"], "-c", f"""
        insert into truck (unit, tank_gallons, reefer_tank_gallons, worst_mpg)
        select 'T' || n, 200, 0, 3 from generate_series(1, {TRUCKS}) n;
        alter table entry disable trigger user;
        insert into entry (truck_id, submitted_by, kind, at, odometer, region, to_region, gallons)
        select id, 1, case n % 3 when 0 then 'full_fill' else 'border' end,
          timestamptz '2025-01-01Z' + n * interval '2 minutes', n * 100,
          (array['TX', 'TX', 'OK'])[n % 3 + 1], (array[null, 'OK', 'TX'])[n % 3 + 1],
          case n % 3 when 0 then 60 end
        from truck, generate_series(0, case id when 1 then {BUSIEST} else {ENTRIES_EACH} end) n;
        alter table entry enable trigger user;
        analyze entry"""], check=True)
    return (BUSIEST + (TRUCKS - 1) * ENTRIES_EACH) // 3


def buy_until_closed(truck, statuses):
    for second in range(3000):
        status, _ = call("POST", f"/trucks/{truck}/entries", {
            "kind": "reefer_fill", "at": f"2025-03-31T10:{second // 60:02}:{second % 60:02}Z",
            "odometer": ENTRIES_EACH * 100, "region": "TX", "gallons": 1}, PORT + 1)
        statuses.append(status)
        if status != 201:
            return


# Q1 closed in UTC, so Q2 still has to count its first five hours.
def move_to_chicago():
    zone = {"name": "America/Chicago"}
    expect(204, "PUT", "/time_zone", zone)
    assert call("GET", "/time_zone", port=PORT + 1) == (200, zone)


# Each truck turns up 10 miles on in the other region, again and again, with no border readings.
def close_with_missing_legs():
    subprocess.run(["psql", "-q", "-v", "ON_ERROR_STOP=1", os.environ["DATABASE_URL"], "-c", f"""
        alter table entry disable trigger user;
        insert into entry (truck_id, submitted_by, kind, at, odometer, region)
        select id, 1, 'checkpoint', timestamptz '2025-04-01Z' + n * interval '2 minutes',
          case id when 1 then {BUSIEST} else {ENTRIES_EACH} end * 100 + n * 10, (array['TX', 'OK'])[n % 2 + 1]
        from truck, generate_series(1, {ENTRIES_EACH}) n;
        alter table entry enable trigger user;
        analyze entry"""], check=True)
    miles = f"{TRUCKS * ENTRIES_EACH * 10}.0"
    refused = expect(409, "POST", "/quarters/2025-Q2/close")
    assert refused["code"] == "missing_legs" and miles in refused["error"], refused
    closed = expect(200, "POST", f"/quarters/2025-Q2/close?accept_unexplained_miles={miles}")
    assert len(closed["missing_legs"]) == TRUCKS * ENTRIES_EACH


# The largest amendment, sent to one copy of the server while the other sets a rate. Each truck's
# added crossing makes its first leg of Q2 a known one, so it reaches the largest return too.
def amend_both():
    path, count = "/quarters/2025-Q1/amendments", 200
    crossings = [
        {"truck_id": truck, "kind": "border", "at": "2025-03-31T23:00:00Z", "odometer": ENTRIES_EACH * 100,
         "region": "TX", "to_region": "OK"} for truck in range(2, 2 + count)]
    miles = (TRUCKS * ENTRIES_EACH - count) * 10
    body = {"reason": "\N{DELIVERY TRUCK}" * 500, "add": crossings, "accept_unexplained_miles": {"2025-Q2": miles}}
    assert len(expect(200, "POST", f"{path}?preview=true", body)["returns"]) == 2

    others = []
    rate = {"reason": "a typo", "rates": {"OK": 0.29}}
    other = threading.Thread(target=lambda: others.append(call("POST", path, rate, PORT + 1)))
    other.start()
    first, second = expect(201, "POST", path, body)["returns"]
    other.join()

    [(status, reply)] = others
    assert status == 201, reply
    [priced] = reply["returns"]
    assert sorted([first["number"], priced["number"]]) == [1, 2] and first["due"] == 0
    assert priced["due"] == priced["report"]["regions"][0]["burned_gallons"] / 10, priced["changes"]
    assert len(second["report"]["missing_legs"]) == TRUCKS * ENTRIES_EACH - count
    assert expect(200, "GET", "/quarters/2025-Q2/amendments/1") == second
    assert len(expect(200, "GET", "/quarters/2025-Q2/amendments")["items"]) == 1


# A preview is held up, and has one of the line's 500 places. The cores have to share the rest.
def fill_the_line():
    stall = subprocess.Popen(
        ["psql", "-qAt", os.environ["DATABASE_URL"]], stdin=subprocess.PIPE, stdout=subprocess.PIPE, text=True)

    def ask(query):
        print(f"{query};", file=stall.stdin, flush=True)
        return stall.stdout.readline().strip()

    def wait_until(is_so):
        deadline = time.time() + 60
        while not is_so():
            assert time.time() < deadline, statuses
            time.sleep(0.05)

    def send(path, body):
        thread = threading.Thread(target=lambda: statuses.append(call("POST", path, body)[0]))
        thread.start()
        return thread

    statuses = []
    ask("begin; lock table rate; select 1")
    senders = [send("/quarters/2025-Q2/amendments?preview=true", {"reason": "a look", "rates": {"OK": 1}})]
    wait_until(lambda: ask("select count(*) from pg_locks where relation = 'rate'::regclass and not granted") == "1")
    for n in range(520):
        senders.append(send(f"/trucks/{n % TRUCKS + 1}/entries", {
            "kind": "checkpoint", "at": "2025-08-01T00:00:00Z", "odometer": 9_000_000 + n, "region": "TX"}))
    wait_until(lambda: len(statuses) >= 21)
    expect(200, "GET", "/time_zone")
    assert statuses == [503] * 21, statuses

    ask("rollback; select 1")
    for sender in senders:
        sender.join()
    assert sorted(statuses) == [200] + [201] * 499 + [503] * 21, statuses
    assert ask("select count(*) from entry where at = '2025-08-01Z'") == "499"
    stall.communicate()


def main():
    for region, rate in [("TX", 0.2), ("OK", 0.19)]:
        expect(204, "PUT", f"/regions/{region}", {"name": region})
        expect(204, "PUT", f"/quarters/2025-Q1/rates/{region}", {"per_gallon": rate})
    laps = load_fleet()

    # Until the border is entered, every crossing is a jump, which makes a very large report.
    assert len(expect(200, "GET", "/quarters/2025-Q1")["jumps"]) == laps * 2
    assert expect(409, "POST", "/quarters/2025-Q1/close")["code"] == "region_jump"
    expect(204, "PUT", "/borders/TX/OK")

    statuses = []
    drivers = [threading.Thread(target=buy_until_closed, args=(truck, statuses)) for truck in range(2, 10)]
    for driver in drivers:
        driver.start()
    time.sleep(0.3)
    closed = expect(200, "POST", "/quarters/2025-Q1/close")
    for driver in drivers:
        driver.join()

    oklahoma, texas = closed["regions"]
    assert (oklahoma["miles"], oklahoma["burned_gallons"]) == (laps * 100, laps * 20), oklahoma
    assert oklahoma["owed"] == laps * 380 / 100, oklahoma
    assert texas["refundable"] == laps * 4 + TRUCKS * 12, texas

    # Every purchase that was accepted is in the closed report, and each driver was then refused.
    assert texas["reefer_gallons"] == statuses.count(201), texas
    assert [status for status in statuses if status != 201] == [409] * len(drivers), set(statuses)
    assert expect(200, "GET", "/quarters/2025-Q1") == closed


servers = [
    subprocess.Popen([os.environ["PROGRAM"]], env={**os.environ, "PORT": str(port), "ADMIN_TOKEN": TOKEN})
    for port in (PORT, PORT + 1)]
try:
    wait_for(PORT)
    wait_for(PORT + 1)
    main()
    move_to_chicago()
    close_with_missing_legs()
    amend_both()
    fill_the_line()
finally:
    for server in servers:
        server.terminate()
        server.wait()
