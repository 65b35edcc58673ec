#!/usr/bin/env python3
"""Replaces the built server's records while it answers, starting each time from sample/."""
import mmap
import os
import shutil
import tempfile
import threading
import time
from pathlib import Path

from harness import END_ROW, Scanner, expect, replace_file, run_checks, run_until_exit, serving

SAMPLE = {file.name: file.read_text() for file in (Path(__file__).parent / "../sample").iterdir()}
RESPELLED = {name: text.replace("AX204", "AX-204") for name, text in SAMPLE.items()}

# The export from after the recall was dealt with.
LATER = {
    **SAMPLE,
    "stock.csv": "".join(row for row in SAMPLE["stock.csv"].splitlines(True) if "C20" not in row),
    "recalls.csv": "product,batch,notice\n" + END_ROW,
}

SCAN_C200 = b"SCAN t 1002 01261180000000171739063010MIX9\x1d21C200"
OPENS = "OPEN t 1 1\nrecalled 06118000000013 P5 AX204 2039-08-31 16118000000010 C201\n"
OPENS_RESPELLED = OPENS.replace("AX204", "AX-204")
NOT_IN_STOCK, UNAVAILABLE = "HOLD t not-in-stock\n", "HOLD t records-unavailable\n"


def write_folder(folder, files):
    os.makedirs(folder, exist_ok=True)
    for name, text in files.items():
        Path(folder, name).write_text(text)


def turn(link, target):
    os.symlink(target, "next")
    os.replace("next", link)


def check_files_renamed_in():
    def rename_in(export, *names):
        for name in names:
            replace_file(f"renamed/{name}", export[name])

    write_folder("renamed", SAMPLE)
    with serving("renamed"), Scanner() as scanner:
        for pause in [0.010, 0.002, 0.030] * 3:
            rename_in(SAMPLE, *SAMPLE)
            expect(scanner.ask(SCAN_C200), OPENS)

            rename_in(LATER, "customers.csv", "fields.csv")
            scanner.send(SCAN_C200)
            time.sleep(pause)
            rename_in(LATER, "stock.csv", "recalls.csv")
            expect(scanner.reply(), OPENS, NOT_IN_STOCK)
            expect(scanner.ask(SCAN_C200), NOT_IN_STOCK)


def check_link_turned_with_scans_waiting():
    write_folder("sample", SAMPLE)
    write_folder("respelled", RESPELLED)
    turn("current", "sample")
    with serving("current"), Scanner() as scanner:
        for folder, opens in [("respelled", OPENS_RESPELLED), ("sample", OPENS)] * 20:
            for _ in range(100):
                scanner.send(SCAN_C200)
            turn("current", folder)
            for _ in range(100):
                expect(scanner.reply(), OPENS, OPENS_RESPELLED)
            expect(scanner.ask(SCAN_C200), opens)


def check_old_folder_removed_after_the_turn():
    write_folder("0", SAMPLE)
    turn("current", "0")
    with serving("current"), Scanner() as scanner:
        for number in range(1, 21):
            write_folder(str(number), RESPELLED if number % 2 else SAMPLE)
            for _ in range(100):
                scanner.send(SCAN_C200)
            turn("current", str(number))
            shutil.rmtree(str(number - 1))
            for _ in range(100):
                expect(scanner.reply(), OPENS, OPENS_RESPELLED)


def check_link_that_never_rests():
    write_folder("nested/sample", SAMPLE)
    write_folder("nested/respelled", RESPELLED)
    for name in SAMPLE:
        os.symlink(f"now/{name}", f"nested/{name}")

    def turn_until(stop):
        while not stop.is_set():
            turn("nested/now", "respelled")
            turn("nested/now", "sample")

    turn("nested/now", "sample")
    for records in ["nested/now", "nested"]:
        stop = threading.Event()
        turner = threading.Thread(target=turn_until, args=[stop])
        with serving(records), Scanner() as scanner:
            turner.start()
            try:
                for _ in range(8):
                    expect(scanner.ask(SCAN_C200), OPENS, OPENS_RESPELLED, UNAVAILABLE)
            finally:
                stop.set()
                turner.join()
            expect(scanner.ask(SCAN_C200), OPENS)


def check_two_large_exports():
    packs = "".join(f"06118000000013,L{n},AX117,2039-06-30,0,,\n" for n in range(1_000_000))
    for folder, export in [("large", SAMPLE), ("large-later", LATER)]:
        stock = export["stock.csv"].replace(END_ROW, packs + END_ROW)
        write_folder(folder, {**export, "stock.csv": stock})

    write_folder("sample", SAMPLE)
    turn("current", "sample")
    with serving("current"), Scanner() as scanner:
        turn("current", "large")
        scanner.send(SCAN_C200)
        time.sleep(0.5)
        turn("current", "large-later")
        expect(scanner.reply(), OPENS, NOT_IN_STOCK, UNAVAILABLE)
        expect(scanner.ask(SCAN_C200), NOT_IN_STOCK)


def check_a_million_recalls():
    rows = "".join(f"06118000000013,L{n},a,b\n" for n in range(1_000_000))
    recalls = f"product,batch,note,note\n{rows}06118000000013,AX204,a,b\n{END_ROW}"
    write_folder("many", {**SAMPLE, "recalls.csv": recalls})
    with serving("many"), Scanner() as scanner:
        for _ in range(20):
            expect(scanner.ask(SCAN_C200), OPENS)
        write_folder("many", {"recalls.csv": recalls.replace("AX204,a", 'AX204,"\n"')})
        expect(scanner.ask(SCAN_C200), UNAVAILABLE)


def check_recall_written_through_a_map():
    # On a memory disk, such a write changes none of the file's times.
    with tempfile.TemporaryDirectory(dir="/dev/shm") as folder:
        write_folder(folder, {**SAMPLE, "recalls.csv": SAMPLE["recalls.csv"].replace("204", "999")})
        with serving(folder), Scanner() as scanner:
            expect(scanner.ask(SCAN_C200), "SHIP t\n")
            with open(f"{folder}/recalls.csv", "r+b") as file:
                with mmap.mmap(file.fileno(), 0) as mapped:
                    at = mapped.find(b"AX999")
                    mapped[at:at + 5] = b"AX204"
                    mapped.flush()
            expect(scanner.ask(SCAN_C200), OPENS)


def check_writer_that_has_yet_to_write():
    write_folder("open", SAMPLE)
    with serving("open"), Scanner() as scanner:
        expect(scanner.ask(SCAN_C200), OPENS)
        with open("open/recalls.csv", "r+") as recalls:
            expect(scanner.ask(SCAN_C200), OPENS)
            recalls.seek(SAMPLE["recalls.csv"].index("AX204"))
            recalls.write("AX999")
            recalls.flush()
            expect(scanner.ask(SCAN_C200), UNAVAILABLE)
        expect(scanner.ask(SCAN_C200), "SHIP t\n")


def check_start_while_a_file_is_being_written():
    write_folder("starting", SAMPLE)
    with open("starting/stock.csv", "r+"):
        code, log = run_until_exit("starting")
        expect((code, "stock.csv" in log), (2, True))
    with serving("starting"), Scanner() as scanner:
        expect(scanner.ask(SCAN_C200), OPENS)


def check_start_on_a_port_that_is_taken():
    write_folder("sample", SAMPLE)
    with serving("sample"), Scanner() as scanner:
        expect(scanner.ask(SCAN_C200), OPENS)
        expect(run_until_exit("sample")[0], 1)
        expect(scanner.ask(SCAN_C200), OPENS)


def check_link_turned_to_an_unfinished_export():
    write_folder("sample", SAMPLE)
    write_folder("unfinished", {name: LATER[name] for name in LATER if name != "recalls.csv"})
    turn("current", "sample")
    with serving("current"), Scanner() as scanner:
        expect(scanner.ask(SCAN_C200), OPENS)
        for folder, reply in [
            ("nowhere", UNAVAILABLE), ("sample", OPENS), ("unfinished", UNAVAILABLE),
        ]:
            turn("current", folder)
            expect(scanner.ask(SCAN_C200), reply)
        write_folder("unfinished", {"recalls.csv": LATER["recalls.csv"]})
        expect(scanner.ask(SCAN_C200), NOT_IN_STOCK)


run_checks(
    check_files_renamed_in,
    check_link_turned_with_scans_waiting,
    check_old_folder_removed_after_the_turn,
    check_link_that_never_rests,
    check_two_large_exports,
    check_a_million_recalls,
    check_recall_written_through_a_map,
    check_writer_that_has_yet_to_write,
    check_start_while_a_file_is_being_written,
    check_start_on_a_port_that_is_taken,
    check_link_turned_to_an_unfinished_export,
)
