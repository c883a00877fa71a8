#!/usr/bin/env python3
"""Runs the largest race that the limits allow through the built server, over real sockets.

Half of the blips form one long group, and twenty sighters work at once. The whole fleet is scored in
MAIN, and is then split among all the classes, and some blips are retimed and sighted again. The
results are compared with exact fractions, before and after the server is killed.
"""
import random
import threading
from bisect import bisect_left, bisect_right
from fractions import Fraction
from math import floor

from harness import Client, Server

BOATS, BLIPS, SIGHTERS, RETIMES = 5_000, 10_000, 20, 500
MARGIN = 1_000
START = 1_800_000_000_000
STARTS = {"MAIN": START} | {f"LONGEST-CLASS-{n:02}": START + n * 60_000 for n in range(1, 50)}
CODES = ["DNS", "OCS", "DNF", "RET", "DSQ"]


def read_log():
    with open("server.log") as log:
        return log.read()


def half_up(number):
    return floor(number + Fraction(1, 2))


def standings(times):
    ordered = sorted(times.values())
    rows = []
    for sail, time in sorted(times.items(), key=lambda entry: (entry[1], entry[0])):
        ahead, level = bisect_left(ordered, time), bisect_right(ordered, time)
        rows.append([str(ahead + 1), sail, str(time)] + ["tie"] * (level - ahead > 1))
    return rows


def sail_of(blip):
    """Each even blip is a boat, and each odd one is a false alarm."""
    return f"LONGEST-SAIL{blip // 2:04}" if blip % 2 == 0 else None


def verdict_on(blip):
    return f"CONFIRM {blip} {sail_of(blip)}" if sail_of(blip) else f"REJECT {blip}"


def report_blips(tracker, rng):
    crossings, fixes = {}, {}
    for blip in rng.sample(range(BLIPS), BLIPS):
        # After the long group come groups of ten.
        before = START + 3_600_000 + (blip if blip < BLIPS // 2 else blip // 10 * 9_000)
        short, past = rng.randint(1, 5_000), rng.randint(0, 5_000)
        fixes[blip] = before, short, past
        crossings[blip] = before + half_up(Fraction(1_000 * short, short + past))
        request = f"BLIP {blip} {before} 50 {-short} {before + 1_000} 60 {past}"
        assert tracker.ask(request) == f"OK {crossings[blip]}"
    assert tracker.ask(f"BLIP {BLIPS} 0 0 -1 1 0 1") == "ERR full"
    return crossings, fixes


def sight(groups, progress):
    sighter = Client("sighter")
    while group := sighter.listing("NEXT"):
        blips = [int(row[0]) for row in group]
        groups.append(blips)
        assert sighter.ask(f"SKIP {blips[-1]}") == "OK"  # It's decided below, after the others.
        for blip in blips:
            assert sighter.ask(verdict_on(blip)) == "OK"
            progress.release()


def split_fleet(officer, ratings, rng):
    """Returns each boat's class, and the codes that a tenth of them are given."""
    for name, start in STARTS.items():
        assert officer.ask(f"CLASS {name}") == officer.ask(f"START {start} {name}") == "OK"
    assert officer.ask("CLASS ONE-TOO-MANY") == "ERR full"

    classes = {sail: rng.choice(list(STARTS)) for sail in ratings}
    for sail, name in classes.items():
        assert officer.ask(f"MOVE {sail} {name}") == "OK"
    codes = {sail: rng.choice(CODES) for sail in rng.sample(list(ratings), BOATS // 10)}
    for sail, code in codes.items():
        assert officer.ask(f"CODE {sail} {code}") == "OK"
    return classes, codes


def retime_blips(officer, crossings, fixes, rng):
    """Moves the line 400 mm north and retimes some blips. Returns those, and the ones reopened."""
    assert officer.ask("LINE 0 400 90000 400") == "OK"
    retimed, reopened = set(), set()
    for blip in rng.sample(range(BLIPS), RETIMES):
        before, short, past = fixes[blip]
        if past < 400:
            assert officer.ask(f"RETIME {blip}") == "ERR no_crossing"
            continue
        was, now = crossings[blip], before + half_up(Fraction(1_000 * (short + 400), short + past))
        if any(abs(time - now) <= MARGIN < abs(time - was) for time in crossings.values()):
            reopened.add(blip)
        assert officer.ask(f"RETIME {blip}") == f"OK {now}" + " reopened" * (blip in reopened)
        crossings[blip] = now
        retimed.add(blip)
    return retimed, reopened


def sight_again(reopened):
    sighter, left = Client("sighter"), set(reopened)
    while left:
        for blip in [int(row[0]) for row in sighter.listing("NEXT") if row[4] == "pending"]:
            left.remove(blip)
            assert sighter.ask(verdict_on(blip)) == "OK"


def check_listings(crossings, ratings, classes, codes):
    finishes = {sail_of(blip): time for blip, time in crossings.items() if sail_of(blip)}
    boats = [
        [sail, classes[sail], f"{float(rating):.6f}", codes.get(sail, "finished")]
        for sail, rating in sorted(ratings.items())
    ]
    officer = Client("officer")
    assert officer.listing("FINISHES") == standings(finishes)
    assert officer.listing("BOATS") == boats
    assert len(officer.listing("BLIPS")) == BLIPS

    class_rows = []
    for name in sorted(set(classes.values())):
        own = {sail: time for sail, time in finishes.items() if classes[sail] == name}
        placed = own.keys() - codes.keys()
        corrected = {sail: half_up((own[sail] - STARTS[name]) * ratings[sail]) for sail in placed}
        coded = [["-", sail, codes[sail]] for sail in sorted(own.keys() & codes.keys())]
        assert officer.listing(f"FINISHES {name}") == standings(own)
        assert officer.listing(f"RESULTS {name}") == standings(corrected) + coded
        assert officer.listing(f"BOATS {name}") == [row for row in boats if row[1] == name]
        class_rows.append([name, str(STARTS[name]), str(len(own)), "0"])
    assert officer.listing("CLASSES") == class_rows


def main():
    rng = random.Random(1)
    ratings = {sail_of(2 * n): Fraction(rng.randint(995, 1_005), 1_000) for n in range(BOATS)}
    groups, progress = [], threading.Semaphore(0)
    with open("server.log", "a") as log, Server(log=log) as server:
        for _ in range(SIGHTERS):
            threading.Thread(target=sight, args=(groups, progress), daemon=True).start()
        officer = Client("officer")
        assert officer.ask(f"START {START}") == officer.ask("LINE 0 0 90000 0") == "OK"
        for sail, rating in ratings.items():
            assert officer.ask(f"ENTER {sail} {float(rating):.3f}") == "OK"
        assert officer.ask("ENTER ONE-TOO-MANY 1") == "ERR full"

        crossings, fixes = report_blips(Client("tracker"), rng)
        assert officer.ask(f"REPORTED {2 * START}") == "OK"
        for _ in range(BLIPS):
            assert progress.acquire(timeout=60), "the sighters have stopped"
        assert sorted(blip for group in groups for blip in group) == list(range(BLIPS))
        assert sorted(map(len, groups)) == [10] * (BLIPS // 20) + [BLIPS // 2]
        classes, codes = dict.fromkeys(ratings, "MAIN"), {}
        check_listings(crossings, ratings, classes, codes)

        classes, codes = split_fleet(officer, ratings, rng)
        check_listings(crossings, ratings, classes, codes)

        # This ends the twenty sighters too, so that no blip is held as it's retimed.
        server.kill_and_start()
        first_lines = read_log()
        retimed, reopened = retime_blips(Client("officer"), crossings, fixes, rng)
        assert 0 < len(reopened) < len(retimed)
        sight_again(reopened)
        check_listings(crossings, ratings, classes, codes)

        server.kill_and_start()
        check_listings(crossings, ratings, classes, codes)
        server.stop()

    assert first_lines.count("finish confirmed") == BOATS
    assert first_lines.count("close finish ordered") == BOATS
    lines = read_log()
    assert lines.count("blip refused") == 1
    assert f'blip refused blip={BLIPS} before="0 0 -1" after="1 0 1" refusal="full"' in lines
    assert lines.count("finish confirmed") == BOATS + sum(1 for blip in reopened if sail_of(blip))
    assert lines.count("blip skipped") == len(groups)
    assert lines.count("boat coded") == len(codes)
    assert lines.count("blip retimed") == len(retimed)
    assert lines.count("blip reopened") == len(reopened)


main()
