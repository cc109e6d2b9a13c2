#!/usr/bin/env python3
"""Runs the built program on a city's network, in the shape that costs it most.

The manholes form one long line, so a total near the end has nearly all of them upstream. A bypass
around every manhole makes branches rejoin all the way down, every pipe is flagged until the
minimum is lowered, and the first thousand manholes are a loop. The areas, codes and names are as
large as allowed.
"""
import csv
import io
import json
import math
import os
import subprocess
import time
import urllib.parse
import urllib.request
from fractions import Fraction

MANHOLES = 100_000
PIPES = 2 * MANHOLES - 2
LOOP = 1_000
AREA = 1_000_000_000
headers = {"content-type": "application/json"}


def call(path, body=None, method=None):
    started = time.monotonic()
    data = None if body is None else json.dumps(body).encode()
    request = urllib.request.Request(os.environ["URL"] + path, data, headers, method=method)
    with urllib.request.urlopen(request, timeout=60) as reply:
        text = reply.read().decode("utf-8-sig")
    if (seconds := time.monotonic() - started) > 0.1:
        print(f"{seconds:5.2f} s  {path[:80]}")
    return text


def get(path, **query):
    return json.loads(call(f"{path}?{urllib.parse.urlencode(query)}"))


def wait_until_up():
    for _ in range(300):
        try:
            return call("/healthz")
        except OSError:
            time.sleep(0.1)
    raise SystemExit("the server didn't start")


def run_sql(statements):
    subprocess.run(["psql", os.environ["DATABASE_URL"], "-q", "-v", "ON_ERROR_STOP=1", "-c", statements], check=True)


def fill_database():
    run_sql(f"""
        create function pg_temp.code(prefix text, n int) returns text
          return prefix || '-' || lpad(n::text, 37, '0');
        insert into manhole
          select pg_temp.code('MH', n), 0, -n, {AREA} from generate_series(1, {MANHOLES}) n;
        analyze manhole;
        insert into pipe
          select pg_temp.code('P' || step, n), pg_temp.code('MH', n), pg_temp.code('MH', n + step),
            30000 + n % 40 * 1000, 1 + n % 600, repeat('c', 100), repeat('c', 100),
            rpad('Street ' || n / 10, 100, '.'), rpad('street ' || n / 10, 100, '.')
          from generate_series(1, 2) step, generate_series(1, {MANHOLES} - step) n;
        insert into pipe (code, upstream, downstream, length_mm)
          values ('BACK', pg_temp.code('MH', {LOOP}), pg_temp.code('MH', 1), 1000);
        analyze pipe
        """)


def check_routes():
    assert get(f"/catchments/MH-{MANHOLES:037}")["accumulated_area_m2"] == MANHOLES * AREA
    assert get(f"/catchments/MH-{1:037}")["accumulated_area_m2"] is None

    page = get("/manholes")
    for _ in range(MANHOLES // 500 - 2):
        page = get("/manholes", after=page["next"])
    totals = [item["accumulated_area_m2"] for item in get("/catchments", after=page["next"])["items"]]
    assert totals == [n * AREA for n in range(MANHOLES - 499, MANHOLES + 1)]

    [loop] = get("/loops")["items"]
    assert len(loop["manholes"]) == LOOP and len(loop["pipes"]) == 2 * LOOP - 2

    worst = get("/pipes", sort="slope_permille")["items"]
    assert len(worst) == 500 and worst[0]["code"] == "BACK" and worst[0]["slope_permille"] == -999
    assert len(get("/pipes", filter='street starts_with "STREET 77." and flag = "flat"')["items"]) == 20


def check_sheet(minimum):
    """Compares the whole spreadsheet with the pipes that fill_database added, and returns its size."""
    slopes = {"BACK": Fraction(-999)}
    for fall in (1, 2):
        for n in range(1, MANHOLES - fall + 1):
            slopes[f"P{fall}-{n:037}"] = Fraction(fall * 1000, 30000 + n % 40 * 1000)
    expected = sorted(
        (int(slope * 10_000), code, "reverse" if slope < 0 else "flat")
        for code, slope in slopes.items() if slope < minimum)

    rows = csv.DictReader(io.StringIO(call("/flagged.csv")))
    assert [(Fraction(row["slope_permille"]) * 10_000, row["code"], row["flag"]) for row in rows] == expected
    return len(expected)


def check_ranked_sheet():
    """Each manhole below the loop drains all those before it, and those on the loop have no total."""
    heading, *usual = csv.reader(io.StringIO(call("/flagged.csv")))
    upstream = heading.index("upstream")
    numbered = [(int(row[upstream][3:]), row) for row in usual]
    expected = [row + [""] for n, row in numbered if n <= LOOP]
    expected += [row + [str(n * AREA)] for n, row in sorted(numbered, key=lambda pair: -pair[0]) if n > LOOP]
    assert len(expected) == PIPES

    ranked = list(csv.reader(io.StringIO(call("/flagged.csv?rank=area"))))
    assert ranked == [heading + ["accumulated_area_m2"]] + expected


def check_sheets():
    assert check_sheet(5) == PIPES
    check_ranked_sheet()

    # Some bypasses now pass, and some of those are at exactly the minimum.
    call("/minimum-grade", {"permille": 0.04}, "PUT")
    assert PIPES // 2 < check_sheet(Fraction("0.04")) < PIPES * 3 // 4

    # Nearly every batch that's read now has nothing flagged in it.
    call("/minimum-grade", {"permille": 0}, "PUT")
    assert check_sheet(0) == 1


def check_own_sizes_and_ends():
    """Uses the longest list of minimums, has every bypass drop into its manhole, and filters."""
    rows = [{"from_diameter_mm": 10 * i, "permille": i / 1000} for i in range(50, 0, -1)]
    call("/minimum-grade", {"permille": 1, "by_diameter": rows}, "PUT")
    run_sql("update pipe set own_downstream_invert_mm = 1 - right(downstream, 37)::int where code like 'P2-%'")

    # Each pipe but BACK now falls a millimetre.
    expected = []
    for step in (1, 2):
        for n in range(1, MANHOLES - step + 1):
            length, diameter = 30000 + n % 40 * 1000, 1 + n % 600
            minimum = Fraction(1) if diameter < 10 else Fraction(min(diameter // 10, 50), 1000)
            shortfall = math.ceil(minimum * length / 1000) - 1
            if shortfall > 0 and (step == 2 or diameter < 400):
                expected.append((10_000_000 // length, f"P{step}-{n:037}", minimum, shortfall))
    assert len(expected) > PIPES // 4

    query = urllib.parse.urlencode({"filter": "own_downstream_invert_mm != null or diameter_mm < 400"})
    assert sorted(expected) == [
        (Fraction(row["slope_permille"]) * 10_000, row["code"], Fraction(row["minimum_permille"]), int(row["shortfall_mm"]))
        for row in csv.DictReader(io.StringIO(call(f"/flagged.csv?{query}")))]

    worst = get("/pipes", sort="-shortfall_mm")["items"]
    assert [pipe["shortfall_mm"] for pipe in worst[:2]] == [1000, max(row[3] for row in expected)]


login = {"email": "sue@example.com", "password": "a long password"}
settings = {
    "SUPERVISOR_EMAIL": login["email"],
    "SUPERVISOR_PASSWORD": login["password"],
    "SMTP": "log",
    "MAIL_FROM": "survey@example.com",
}
server = subprocess.Popen([os.environ["PROGRAM"]], env=os.environ | settings)
try:
    wait_until_up()
    fill_database()
    headers["authorization"] = "Bearer " + json.loads(call("/login", login))["token"]
    check_routes()
    check_sheets()
    check_own_sizes_and_ends()
finally:
    server.terminate()
    server.wait()
