#!/usr/bin/env python3
"""Runs the built server on a large warehouse, with real sockets and real files."""
import os
import random
from concurrent.futures import ThreadPoolExecutor

from harness import END_ROW, Scanner, expect, replace_file, run_checks, serving

PACK, CASE = "06118000000013", "16118000000010"
CASES, PACKS_PER_CASE, DEPTH = 10_000, 100, 100_000


def write_rows(name, rows, modified=None):
    replace_file(name, "".join(row + "\n" for row in rows) + END_ROW, modified)


def stock_rows(bad_expiry="2069-12-31"):
    yield "product,serial,batch,expiry,holds,case_product,case_serial"
    yield f"{CASE},sound,B1,2069-12-31,1,,"
    yield f"{PACK},in-sound,GOOD,2069-12-31,0,{CASE},sound"

    # One shipment of a million packs, with a pack of the batch BAD in each of its cases.
    yield f"{CASE},wide,B1,2069-12-31,{CASES},,"
    for case in range(CASES):
        yield f"{CASE},w{case},B1,2069-12-31,{PACKS_PER_CASE},{CASE},wide"
        for pack in range(PACKS_PER_CASE):
            batch, expiry = ("BAD", bad_expiry) if pack == 0 else ("B1", "2069-12-31")
            yield f"{PACK},w{case}-{pack},{batch},{expiry},0,{CASE},w{case}"

    # One more beside a sound pack, in a chain of cases that's listed from the inside out.
    yield f"{PACK},beside,GOOD,2069-12-31,0,{CASE},d{DEPTH}"
    yield f"{PACK},bottom,BAD,{bad_expiry},0,{CASE},d{DEPTH}"
    for depth in range(DEPTH, 0, -1):
        yield f"{CASE},d{depth},B1,2069-12-31,{2 if depth == DEPTH else 1},{CASE},d{depth - 1}"
    yield f"{CASE},d0,B1,2069-12-31,1,,"


def request(tag, serial, order="1"):
    return f"SCAN {tag} {order} ]d201{CASE}1769123110B1\x1d21{serial}".encode()


def scan(serial, tag=1, order="1"):
    with Scanner() as scanner:
        return scanner.ask(request(tag, serial, order)).splitlines()


def list_pages(serial, count, order="1"):
    """Returns the counts of packs and of steps, and the steps on the first `count` pages."""
    place, steps, counts = "start", [], set()
    with Scanner() as scanner:
        for _ in range(count):
            asked = f"LIST 1 {order} {place} 01{CASE}1769123110B1\x1d21{serial}"
            header, *lines = scanner.ask(asked.encode()).splitlines()
            word, tag, *numbers, first, listed, place = header.split()
            expect([word, tag, first, listed], ["PAGE", "1", str(len(steps) + 1), "8"])
            counts.add(tuple(map(int, numbers)))
            steps += lines
    expect(len(counts), 1)
    return counts.pop(), steps


def check_largest_cartons():
    expect(scan("d0"), ["OPEN 1 1 1", f"recalled {PACK} bottom BAD 2069-12-31 {CASE} d{DEPTH}"])
    first_ten = [f"recalled {PACK} w{n}-0 BAD 2069-12-31 {CASE} w{n}" for n in range(10)]
    expect(scan("wide"), [f"OPEN 1 {CASES} 10"] + first_ten)

    write_rows("recalls.csv", ["product,batch", f"{PACK},"])
    expect(scan("wide")[0], f"OPEN 1 {CASES * PACKS_PER_CASE} 10")
    write_rows("recalls.csv", ["product,batch", f"{PACK},BAD"])


def check_longest_lists():
    def opening(packs, serial, around=None):
        inside = f"{CASE} {around}" if around else "- -"
        return f"open {packs} {CASE} {serial} B1 2069-12-31 {inside}"

    chain = [opening(1, "d0")] + [opening(1, f"d{n}", f"d{n - 1}") for n in range(1, 24)]
    expect(list_pages("d0", 3), ((1, 0, 0, DEPTH + 2), chain))

    steps = [opening(CASES, "wide")]
    for case in sorted(f"w{n}" for n in range(CASES))[:12]:
        steps.append(opening(1, case, "wide"))
        steps.append(f"recalled 1 {PACK} {case}-0 BAD 2069-12-31 {CASE} {case}")
    expect(list_pages("wide", 3), ((CASES, 0, 0, 1 + 2 * CASES), steps[:24]))

    # Now all but one pack in each case has a step of its own.
    write_rows("recalls.csv", ["product,batch", f"{PACK},B1"])
    each = PACKS_PER_CASE - 1
    packs = sorted(f"w0-{n}" for n in range(1, PACKS_PER_CASE))
    steps = [opening(CASES * each, "wide"), opening(each, "w0", "wide")]
    steps += [f"recalled 1 {PACK} {pack} B1 2069-12-31 {CASE} w0" for pack in packs]
    expect(list_pages("wide", 3), ((CASES * each, 0, 0, 1 + CASES * PACKS_PER_CASE), steps[:24]))
    write_rows("recalls.csv", ["product,batch", f"{PACK},BAD"])


def check_delivery_dates():
    # Each pack of the batch BAD runs out a day sooner than the rest, and isn't recalled.
    write_rows("stock.csv", stock_rows(bad_expiry="2069-12-30"))
    write_rows("recalls.csv", ["product,batch"])

    # These are 180 days before 2069-12-30 and 2069-12-31.
    in_time, too_late = "1@2069-07-03", "1@2069-07-04"
    for serial, packs, steps in [("wide", CASES, 1 + 2 * CASES), ("d0", 1, DEPTH + 2)]:
        expect(scan(serial, order=in_time), ["SHIP 1"])
        expect(scan(serial, order=too_late)[0], f"OPEN 1 {packs} {min(packs, 10)}")
        expect(list_pages(serial, 2, too_late)[0], (0, 0, packs, steps))
        expect(scan(serial), ["SHIP 1"])


def check_many_packers():
    def scan_in_turn(tag):
        if tag % 2:
            expect(scan("sound", tag), [f"SHIP {tag}"])
        else:
            expect(scan("absent", tag), [f"HOLD {tag} not-in-stock"])

    with ThreadPoolExecutor(50) as packers:
        list(packers.map(scan_in_turn, range(5000)))


def check_damaged_barcodes():
    rng = random.Random(1)
    with Scanner() as scanner:
        for _ in range(5000):
            damaged = bytearray(request(1, "sound"))
            # Everything after "SCAN 1 1 ]d2" matters.
            damaged[rng.randrange(12, len(damaged))] ^= rng.randrange(1, 256)
            expect(scanner.ask(damaged)[:7], "HOLD 1 ")


def check_recalls_of_one_size_and_time():
    def recall(batch):
        write_rows("recalls.csv", ["product,batch", f"{PACK},{batch}"], modified=1_000_000_000)

    recall("NONE")
    expect(scan("sound"), ["SHIP 1"])
    recall("GOOD")
    expect(scan("sound")[0], "OPEN 1 1 1")
    recall("NONE")
    expect(scan("sound"), ["SHIP 1"])

    # On ext4, the second of these gets the inode that the server last read.
    recall("NEXT")
    recall("GOOD")
    expect(scan("sound")[0], "OPEN 1 1 1")


def check_half_written_recalls():
    # What's written so far is a good file, so only its open writer can give it away.
    with open("recalls.csv", "w") as recalls:
        recalls.write("product,batch\n" + END_ROW)
        recalls.flush()
        expect(scan("sound"), ["HOLD 1 records-unavailable"])
        recalls.seek(0)
        recalls.write(f"product,batch\n{PACK},GOOD\n{END_ROW}")
    expect(scan("sound")[0], "OPEN 1 1 1")


def check_half_written_recalls_behind_a_link():
    for target in ["today.csv", os.path.abspath("today.csv")]:
        write_rows("today.csv", ["product,batch"])
        os.remove("recalls.csv")
        os.symlink(target, "recalls.csv")
        expect(scan("sound"), ["SHIP 1"])
        check_half_written_recalls()


def check_stop_with_scans_waiting(server):
    with Scanner() as scanner:
        for tag in range(1000):
            scanner.send(request(tag, "wide"))
        server.terminate()
        expect(server.wait(timeout=10), 0)


def main():
    write_rows("fields.csv", [
        "identifier,meaning,min_length,max_length",
        "01,product,14,14", "10,batch,1,20", "17,expiry,6,6", "21,serial,1,20",
    ])
    write_rows("customers.csv", ["customer,min_shelf_life_days", "1,180"])
    write_rows("recalls.csv", ["product,batch", f"{PACK},BAD"])
    write_rows("stock.csv", stock_rows())

    with serving(".") as server:
        run_checks(
            check_largest_cartons,
            check_longest_lists,
            check_delivery_dates,
            check_many_packers,
            check_damaged_barcodes,
            check_recalls_of_one_size_and_time,
            check_half_written_recalls,
            check_half_written_recalls_behind_a_link,
        )
        check_stop_with_scans_waiting(server)


main()
