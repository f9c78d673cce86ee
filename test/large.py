#!/usr/bin/env python3
"""Runs each command on 100,000 meetings, and on one meeting of 100 MB.

It writes the log itself, so it also checks the file format against a second implementation.
"""
import os
import struct
import subprocess
import time

MEETINGS = 100_000
CRC_TABLE = list(range(256))
for _ in range(8):
    CRC_TABLE = [(crc >> 1) ^ (0x82F63B78 if crc & 1 else 0) for crc in CRC_TABLE]


def crc32c(data):
    crc = 0xFFFFFFFF
    for byte in data:
        crc = CRC_TABLE[(crc ^ byte) & 0xFF] ^ (crc >> 8)
    return crc ^ 0xFFFFFFFF


def block(at, *numbers):
    body = struct.pack(f"<{len(numbers)}q", *numbers) + b"MIN1"
    return body + struct.pack("<I", crc32c(struct.pack("<q", at) + body))


def save_log(folder, log, changes, meetings):
    for at in (0, 4096):
        log[at : at + 32] = block(at, changes, meetings, len(log))
    os.mkdir(folder)
    with open(f"{folder}/log", "wb") as file:
        file.write(log)


def write_log():
    """Returns the running totals."""
    log, totals = bytearray(8192), [0]
    for meeting in range(1, MEETINGS + 1):
        words = meeting % 5
        text = b"aye " * words
        totals.append(totals[-1] + words)
        partial_sum = totals[meeting] - totals[meeting & (meeting - 1)]
        log += block(len(log), meeting, meeting, words, 1, partial_sum, len(text), crc32c(text))
        log += text
    save_log("town", log, MEETINGS, MEETINGS)
    return totals


def expect(arguments, expected, text="", folder="town", exit_code=0):
    started = time.monotonic()
    command = [os.environ["PROGRAM"], folder, *arguments.split()]
    got = subprocess.run(command, input=text, stdout=subprocess.PIPE, text=True)
    assert got.stdout == expected, f"{arguments}: got {got.stdout[:200]!r}"
    assert got.returncode == exit_code, f"{arguments}: exited with {got.returncode}"
    print(f"{time.monotonic() - started:6.3f} s  {arguments}")


def read_pages():
    with open("town/counts", "rb") as file:
        return list(iter(lambda: file.read(1024), b""))[1:]


def damage_headers(offsets):
    with open("town/log", "r+b") as file:
        for at in offsets:
            os.pwrite(file.fileno(), b"?", at + 7)


totals = write_log()
expect("total", f"{totals[-1]:,} words through meeting {MEETINGS}\n")  # This builds every page.
expect("total 65535", f"{totals[65535]:,} words through meeting 65535\n")

before = read_pages()
expect("correct 1 -", "saved meeting 1: 3 words (was 1)\n", "Called to order.")
after = read_pages()
assert sum(old != new for old, new in zip(before, after)) <= MEETINGS.bit_length()

with open("town/counts", "r+b") as file:  # Every page is damaged, and only the checkpoint is left.
    file.seek(1024)
    file.write(bytes(1024 * len(after)))
expect("check", f"ok: {totals[-1] + 2:,} words in 100,000 meetings\n")
assert read_pages() == after

with open("town/counts", "r+b") as file:  # With no checkpoint or reach, every page is in doubt.
    file.write(bytes(1024))
expect("total", f"{totals[-1] + 2:,} words through meeting {MEETINGS}\n")
assert read_pages() == after

correction_at = os.path.getsize("town/log") - 64 - len("Called to order.")
long_text = "moved " * 17_000_000
long_header_at = os.path.getsize("town/log")
expect("append 100001 -", "saved meeting 100001: 17,000,000 words\n", long_text)
expect("show 100001", long_text)
expect("correct 100001 -", "saved meeting 100001: 17,000,001 words (was 17,000,000)\n", long_text + "x")
expect("check", f"ok: {totals[-1] + 17_000_003:,} words in 100,001 meetings\n")

words = totals[-1] + 17_000_003
for _ in range(2):
    expect("salvage whole", f"salvaged 100,001 meetings: {words:,} words\n")

lines = [
    f"change {n}: meeting {n}, version 1: {n % 5} word{'' if n % 5 == 1 else 's'}\n"
    for n in range(1, MEETINGS + 1)
] + [
    "change 100001: meeting 1, version 2: 3 words (was 1)\n",
    "change 100002: meeting 100001, version 1: 17,000,000 words\n",
    "change 100003: meeting 100001, version 2: 17,000,001 words (was 17,000,000)\n",
]
for arguments, expected in [
    ("history", "".join(lines)),
    ("history 100001", "".join(lines[-2:])),
    ("show 100001 1", long_text),
    ("total --as-of 100001", f"{totals[-1] + 2:,} words through meeting {MEETINGS}\n"),
    ("restore 1 1 --replaces 2", "saved meeting 1: 1 word (was 3)\n"),
    ("restore 1 1 --replaces 2", "meeting 1 already had this correction, as version 3\n"),
    ("correct 2 - --replaces 1", "saved meeting 2: 0 words (was 2)\n"),
    ("restore 100001 1", "saved meeting 100001: 17,000,000 words (was 17,000,001)\n"),
    ("undo 1", "saved meeting 1: 3 words (was 1)\n"),
    ("undo 1", "meeting 1 is already saved with this text: 3 words\n"),
    ("undo 100001", "saved meeting 100001: 17,000,001 words (was 17,000,000)\n"),
]:
    expect(arguments, expected, folder="whole")

# However many replaced texts are damaged, the error names them all.
log = bytearray(8192)
for version in range(1, 20_002):
    log += block(len(log), version, 1, 1, min(version, 2), int(version == 1), 3, crc32c(b"aye"))
    log += b"nay" if version <= 20_000 else b"aye"
save_log("worn", log, 20_001, 1)
checked = subprocess.run([os.environ["PROGRAM"], "worn", "check"], capture_output=True, text=True)
names = "; ".join(f"meeting 1, version {version}" for version in range(1, 20_001))
assert checked.returncode == 4 and names in checked.stderr, checked.stderr[-200:]
assert checked.stderr.endswith("use salvage\n")

# Every even meeting loses its header, and so does the first long text, which has to be searched.
lost = range(2, MEETINGS + 1, 2)
damage_headers(8192 + 64 * (n - 1) + 4 * totals[n - 1] for n in lost)
damage_headers([long_header_at])
words -= sum(meeting % 5 for meeting in lost)
report = "".join(f"meeting {meeting}: lost, left empty\n" for meeting in lost)
report += "meeting 100001, version 1: earlier text lost\n"
expect("salvage half", f"{report}salvaged 100,001 meetings: {words:,} words\n", exit_code=4)
expect("show 100001", long_text + "x", folder="half")

# The correction of meeting 1 loses its header too, and could have been for any meeting before it.
damage_headers([correction_at])
lost_again = subprocess.run([os.environ["PROGRAM"], "town", "salvage", "less"], capture_output=True)
assert lost_again.returncode == 4 and b"couldn't be placed" in lost_again.stdout
expect("undo 99999", "", folder="less", exit_code=4)
expect("correct 99999 -", "saved meeting 99999: 1 word (was 4)\n", "Slip.", folder="less")
expect("undo 99999", "saved meeting 99999: 4 words (was 1)\n", folder="less")
