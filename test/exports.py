#!/usr/bin/env python3
"""Replaces the built server's records while it answers, starting each time from sample/.

PROGRAM is the server and PORT a free port. The files are written in the current folder.
"""
import contextlib
import mmap
import os
import shutil
import socket
import subprocess
import tempfile
import threading
import time
from pathlib import Path

ADDRESS = ("127.0.0.1", int(os.environ["PORT"]))
END_ROW = "END OF FILE\n"

SAMPLE = {file.name: file.read_text() for file in (Path(__file__).parent / "../sample").iterdir()}
RESPELLED = {name: text.replace("AX204", "AX-204") for name, text in SAMPLE.items()}

# The export from after the recall was dealt with.
LATER = {
    **SAMPLE,
    "stock.csv": "".join(row for row in SAMPLE["stock.csv"].splitlines(True) if "C20" not in row),
    "recalls.csv": "product,batch,notice\n" + END_ROW,
}

SCAN_C200 = b"SCAN t 1002 01261180000000171739063010MIX9\x1d21C200"
OPENS = "OPEN t 1 1\nrecalled 06118000000013 P5 AX204 2039-08-31 16118000000010 C201\n"
OPENS_RESPELLED = OPENS.replace("AX204", "AX-204")
NOT_IN_STOCK, UNAVAILABLE = "HOLD t not-in-stock\n", "HOLD t records-unavailable\n"


def write_folder(folder, files):
    os.makedirs(folder, exist_ok=True)
    for name, text in files.items():
        Path(folder, name).write_text(text)


def turn(link, target):
    os.symlink(target, "next")
    os.replace("next", link)


class Scanner(socket.socket):
    def reply(self):
        return self.recv(2000).decode()

    def scan(self):
        self.send(SCAN_C200)
        return self.reply()


@contextlib.contextmanager
def serving(records):
    command = [os.environ["PROGRAM"], "--listen", "%s:%d" % ADDRESS, "--records", records]
    with subprocess.Popen(command, stdout=subprocess.PIPE, text=True) as server:
        try:
            expect(server.stdout.readline(), "listening on %s:%d\n" % ADDRESS)
            with Scanner(socket.AF_INET, socket.SOCK_DGRAM) as scanner:
                scanner.settimeout(60)
                scanner.connect(ADDRESS)
                yield scanner
        finally:
            server.kill()


def expect(actual, *allowed):
    assert actual in allowed, f"got {actual!r}, and not one of {allowed!r}"


def check_files_renamed_in():
    def rename_in(export, *names):
        for name in names:
            Path("draft").write_text(export[name])
            os.replace("draft", f"renamed/{name}")

    write_folder("renamed", SAMPLE)
    with serving("renamed") as scanner:
        for pause in [0.010, 0.002, 0.030] * 3:
            rename_in(SAMPLE, *SAMPLE)
            expect(scanner.scan(), OPENS)

            rename_in(LATER, "customers.csv", "fields.csv")
            scanner.send(SCAN_C200)
            time.sleep(pause)
            rename_in(LATER, "stock.csv", "recalls.csv")
            expect(scanner.reply(), OPENS, NOT_IN_STOCK)
            expect(scanner.scan(), NOT_IN_STOCK)


def check_link_turned_with_scans_waiting():
    write_folder("sample", SAMPLE)
    write_folder("respelled", RESPELLED)
    turn("current", "sample")
    with serving("current") as scanner:
        for folder, opens in [("respelled", OPENS_RESPELLED), ("sample", OPENS)] * 20:
            for _ in range(100):
                scanner.send(SCAN_C200)
            turn("current", folder)
            for _ in range(100):
                expect(scanner.reply(), OPENS, OPENS_RESPELLED)
            expect(scanner.scan(), opens)


def check_old_folder_removed_after_the_turn():
    write_folder("0", SAMPLE)
    turn("current", "0")
    with serving("current") as scanner:
        for number in range(1, 21):
            write_folder(str(number), RESPELLED if number % 2 else SAMPLE)
            for _ in range(100):
                scanner.send(SCAN_C200)
            turn("current", str(number))
            shutil.rmtree(str(number - 1))
            for _ in range(100):
                expect(scanner.reply(), OPENS, OPENS_RESPELLED)


def check_link_that_never_rests():
    write_folder("nested/sample", SAMPLE)
    write_folder("nested/respelled", RESPELLED)
    for name in SAMPLE:
        os.symlink(f"now/{name}", f"nested/{name}")

    def turn_until(stop):
        while not stop.is_set():
            turn("nested/now", "respelled")
            turn("nested/now", "sample")

    turn("nested/now", "sample")
    for records in ["nested/now", "nested"]:
        stop = threading.Event()
        turner = threading.Thread(target=turn_until, args=[stop])
        with serving(records) as scanner:
            turner.start()
            try:
                for _ in range(8):
                    expect(scanner.scan(), OPENS, OPENS_RESPELLED, UNAVAILABLE)
            finally:
                stop.set()
                turner.join()
            expect(scanner.scan(), OPENS)


def check_two_large_exports():
    packs = "".join(f"06118000000013,L{n},AX117,2039-06-30,0,,\n" for n in range(1_000_000))
    for folder, export in [("large", SAMPLE), ("large-later", LATER)]:
        stock = export["stock.csv"].replace(END_ROW, packs + END_ROW)
        write_folder(folder, {**export, "stock.csv": stock})

    write_folder("sample", SAMPLE)
    turn("current", "sample")
    with serving("current") as scanner:
        turn("current", "large")
        scanner.send(SCAN_C200)
        time.sleep(0.5)
        turn("current", "large-later")
        expect(scanner.reply(), OPENS, NOT_IN_STOCK, UNAVAILABLE)
        expect(scanner.scan(), NOT_IN_STOCK)


def check_a_million_recalls():
    rows = "".join(f"06118000000013,L{n},a,b\n" for n in range(1_000_000))
    recalls = f"product,batch,note,note\n{rows}06118000000013,AX204,a,b\n{END_ROW}"
    write_folder("many", {**SAMPLE, "recalls.csv": recalls})
    with serving("many") as scanner:
        for _ in range(20):
            expect(scanner.scan(), OPENS)
        write_folder("many", {"recalls.csv": recalls.replace("AX204,a", 'AX204,"\n"')})
        expect(scanner.scan(), UNAVAILABLE)


def check_recall_written_through_a_map():
    # On a memory disk, such a write changes none of the file's times.
    with tempfile.TemporaryDirectory(dir="/dev/shm") as folder:
        write_folder(folder, {**SAMPLE, "recalls.csv": SAMPLE["recalls.csv"].replace("204", "999")})
        with serving(folder) as scanner:
            expect(scanner.scan(), "SHIP t\n")
            with open(f"{folder}/recalls.csv", "r+b") as file:
                with mmap.mmap(file.fileno(), 0) as mapped:
                    at = mapped.find(b"AX999")
                    mapped[at:at + 5] = b"AX204"
                    mapped.flush()
            expect(scanner.scan(), OPENS)


def main():
    for check in [
        check_files_renamed_in,
        check_link_turned_with_scans_waiting,
        check_old_folder_removed_after_the_turn,
        check_link_that_never_rests,
        check_two_large_exports,
        check_a_million_recalls,
        check_recall_written_through_a_map,
    ]:
        began = time.monotonic()
        check()
        print(f"{check.__name__}: {time.monotonic() - began:.2f} s")


main()
