#!/usr/bin/env python3
"""Pipes large archives through the built program, and checks its counts and its peak memory."""
import csv
import itertools
import os
import random
import resource
import subprocess

MB = 1 << 20
SEPARATOR = b"From someone@example.org Mon Jan 15 10:00:00 2024\n"
MONTHS = ["Jan", "Feb", "Mar", "Apr", "May", "Jun"]


def run(arguments, pieces=()):
    """Returns the report's rows, each as a list of words, and the peak memory in bytes."""
    with open("report", "w+") as report, open("log", "w") as log:
        process = subprocess.Popen(
            [os.environ["PROGRAM"], *arguments], stdin=subprocess.PIPE, stdout=report, stderr=log
        )
        process.stdin.writelines(pieces)
        process.stdin.close()
        _, status, usage = os.wait4(process.pid, 0)
        assert status == 0, f"{arguments} ended with status {status}: {last_log()}"
        report.seek(0)
        return [line.split() for line in report if line.strip()], usage.ru_maxrss * 1024


def last_log():
    """Returns what the last run printed on standard error."""
    with open("log") as log:
        return log.read()


def message(sender, recipient, month, thread, body=""):
    return SEPARATOR + (
        f"From: {sender}\nTo: {recipient}\nDate: 15 {MONTHS[month]} 2024 10:00:00 +0000\n"
        f"References: <{thread}@id>\n\n{body}\n\n"
    ).encode()


def holds(printed_range, exact):
    low, high = printed_range.split("-")
    return int(low) <= exact <= int(high)


def many_people_take_no_more_memory():
    exact = {}  # For each row of the report, its senders and its participants.

    def archive():
        # A reader that trusted this length would hold all that follows in memory.
        yield SEPARATOR + b"Content-Length: 9000000000\n\nshort\n\n"
        rng = random.Random(1)
        for index in range(400_000):
            sender, recipient = rng.randrange(100_000), rng.randrange(300_000)
            month, thread = rng.randrange(len(MONTHS)), rng.randrange(200)
            for row in ["all", f"2024-{month + 1:02}", f"<{thread}@id>"]:
                senders, participants = exact.setdefault(row, (set(), set()))
                senders.add(sender)
                participants.update([sender, recipient])
            yield message(
                f"User{sender}+{index}@Example.org", f"user{recipient}@example.org",
                month, thread, "Some words.\n" * 100,
            )

    rows, peak = run(["scan", "-"], archive())
    assert peak < 40 * MB, f"half a gigabyte of mail took {peak // MB} MB"

    printed = {row[-1] if row[-1].startswith("<") else row[0]: row for row in rows}
    hits = 0
    for name, (senders, participants) in exact.items():
        row = printed[name]
        hits += holds(row[2], len(senders)) + holds(row[4], len(participants))
        if not name.startswith("<"):
            assert abs(int(row[1]) / len(senders) - 1) < 0.02, row
            assert abs(int(row[3]) / len(participants) - 1) < 0.02, row
    assert hits >= 0.95 * 2 * len(exact), f"only {hits} of {2 * len(exact)} ranges were right"


def a_huge_message_is_read():
    body = (b"x" * 1023 + b"\n" for _ in range(300 * 1024))
    pieces = [[message("ann@x", "bo@x", 0, 0)], body, [b"\n", message("cy@x", "bo@x", 0, 0)]]
    rows, peak = run(["scan", "-"], (piece for part in pieces for piece in part))
    assert rows[1] == ["2024-01", "2", "2-3", "3", "3-4"], rows
    assert peak < 3 * 300 * MB, f"a message of 300 MB took {peak // MB} MB"


# Each header is its start, and then its unit over and over. After those come the participants.
HUGE_HEADERS = [
    (b"", b"a:\n", 2),
    (b"Subject: FOLDER INTERNAL DATA\n", b"a:\n", 2),
    (b"", b"Cc:a\n", 3),
    (b"Cc: ", b"a,", 3),
    (b"Cc: ", b"a@b;", 3),
    (b"Cc: ", b"\x80 at b.c,", 3),
    (b"Cc: ", b"Team:;", 2),
    (b'Cc: "', b"a@b,", 4),
    (b"Cc: ", b"a", 2),
    (b"Cc: ", b"(", 2),
    (b"References: <0@id>", b"<a>", 2),
    (b"In-Reply-To: <", b"a", 2),
    (b"List-Post: ", b"<a>", 2),
    (b"List-Post: ", b"<mailto:a at b>", 2),
    (b"Subject: ", b"\x80", 2),
    (b"Date: ", b"\x80", 2),
    (b"Subject: \x80\nContent-Type: text/plain", b";a=b", 2),
]


def scan_huge_header(pieces):
    """Scans a message whose header has these 12 MB in it, and returns its month and the peak."""
    after = [b"From: ann@x\nTo: bo@x\nReferences: <0@id>\n\n"]
    rows, peak = run(["scan", "-"], itertools.chain([SEPARATOR], pieces, after))
    assert rows[1][:2] == ["2024-01", "1"] and rows[-1][-1] == "<0@id>", rows
    return rows[1], peak


def a_huge_header_is_read():
    for start, unit, participants in HUGE_HEADERS:
        block = unit * (MB // len(unit))
        ending = b"" if unit.endswith(b"\n") else b"\n"
        row, peak = scan_huge_header([start, *[block] * 12, ending])
        assert int(row[3]) == participants, (start, unit, row)
        # Beside the message, each address that it names takes 8 bytes.
        addresses = 12 * MB // len(unit) if participants > 2 else 0
        limit = 4 * 12 * MB + 8 * addresses
        assert peak < limit, f"12 MB of {unit} after {start} took {peak // MB} MB"


def a_huge_list_of_recipients_is_counted():
    people = 300_000
    entries = (b'"Lee, Ann" <user%06d@example.org>,\n     ' % n for n in range(people))
    row, peak = scan_huge_header(itertools.chain([b"To: "], entries, [b"bo@x\n"]))
    assert holds(row[4], people + 2), row
    assert peak < 4 * 12 * MB, f"a To field of 12 MB took {peak // MB} MB"


def scan_huge_post(start, unit, end):
    """Scans a post by Ann, and then a list's post that has 12 MB of this unit in its header."""
    before = [message("ann@x", "bo@x", 0, 0), SEPARATOR, b"List-Post: <mailto:dev@x>\n"]
    block = unit * (MB // len(unit))
    rows, peak = run(["scan", "-"], [*before, b"References: <0@id>\n", start, *[block] * 12, end])
    assert peak < 4 * 12 * MB, f"12 MB of {unit} after {start} took {peak // MB} MB"
    return int(rows[1][1]), last_log()


def an_author_is_looked_for_in_a_huge_header():
    found = (1, "census: read 2 messages\n")
    hidden = (2, "census: read 2 messages, 1 with a hidden author\n")
    cc = b"From: Ann via Dev <dev@x>\nCc: "
    assert scan_huge_post(cc, b'"Lee, Bo" <bo@x>, ', b"Ann <ann@x>\n\n") == found
    assert scan_huge_post(cc, b"Ann <dev@x>, ", b"Bo <bo@x>\n\n") == hidden
    assert scan_huge_post(b"From: relay@x, (", b"\x80", b" via Dev)\n\n") == hidden
    assert scan_huge_post(b"From: relay@x, (", b"=?utf-8?q?a?= ", b"via Dev)\n\n") == hidden
    cut = (1, "census: -: may be cut short\ncensus: read 2 messages\n")
    assert scan_huge_post(b"From: ann@x\n\n", b"x", b"") == cut


def a_thread_takes_about_a_kilobyte():
    threads = 200_000
    archive = (message(f"user{n}@x", "bo@x", 0, n) for n in range(threads))
    _, scan_peak = run(["scan", "-", "--save", "saved"], archive)
    run(["merge", "saved", "--save", "total"])
    rows, merge_peak = run(["merge", "saved", "saved", "--save", "total"])
    assert len(rows) == 4 + threads
    assert max(scan_peak, merge_peak) < 40 * MB + 1024 * threads, (scan_peak, merge_peak)


def a_huge_csv_matches_its_report():
    threads = 200_000
    archive = (message(f"user{n}@x", f"user{n // 2}@x", n % 6, f'{n},"') for n in range(threads))
    rows, peak = run(["scan", "-", "--csv", "counts.csv"], archive)
    assert peak < 40 * MB + 1024 * threads, peak

    rows = [row for row in rows if row[0] not in ["month", "thread"]]
    with open("counts.csv", newline="") as file:
        records = list(csv.reader(file, strict=True))[1:]
    assert len(rows) == len(records) == 7 + threads
    for row, (kind, date, *numbers, subject, thread) in zip(rows, records):
        cells = "{} {}-{} {} {}-{}".format(*numbers)
        assert len(numbers) == 6 and row == f"{date or kind} {cells} {subject} {thread}".split(), row


def a_huge_people_file_is_quick():
    size = 100_000
    addresses = [f"<user{n:06}@example.org>" for n in range(size)]
    chain = [f"Ann Lee {a} {b}" for a, b in zip(addresses, addresses[1:])]
    stars = [[f"{hub} {address}" for address in addresses] for hub in [addresses[0], addresses[-1]]]
    archive = [message(addresses[n], "bo@x", 0, 0) for n in range(0, size, 997)]
    for lines in [
        chain, chain[::-1], random.Random(1).sample(chain, len(chain)), [" ".join(addresses)],
        stars[0], stars[1][::-1],
    ]:
        for last_line, everyone in [("", ["1", "2"]), (f"! {addresses[-1]}", ["0", "0"])]:
            with open("people", "w") as people:
                people.write("\n".join([*lines, last_line]))
            before = resource.getrusage(resource.RUSAGE_CHILDREN).ru_utime
            rows, _ = run(["scan", "-", "--people", "people"], archive)
            seconds = resource.getrusage(resource.RUSAGE_CHILDREN).ru_utime - before
            assert [row[1::2] for row in rows if row[0] == "all"] == [everyone], rows
            # The aim is a second. This leaves room for a slow machine, but not for quadratic work.
            assert seconds < 3, f"{size} addresses took {seconds:.1f} s, from {lines[0][:70]}"


def a_people_file_is_applied_to_a_huge_header():
    with open("people", "w") as people:
        people.write("<b> <ann@x>\n! <c>\n")
    start = SEPARATOR + b"From: ann@x\nReferences: <0@id>\nCc: "
    pieces = [start, *[b"b,b,b,c," * (MB // 8)] * 12, b"bo@x\n\n"]
    rows, peak = run(["scan", "-", "--people", "people"], pieces)
    assert rows[1] == ["2024-01", "1", "1-2", "2", "2-3"], rows
    assert peak < 4 * 12 * MB + 8 * 6 * MB, f"six million addresses took {peak // MB} MB"


# A child's peak memory starts from this script's, so each check gets a fresh copy of the script.
for check in [
    many_people_take_no_more_memory,
    a_huge_message_is_read,
    a_huge_header_is_read,
    a_huge_list_of_recipients_is_counted,
    an_author_is_looked_for_in_a_huge_header,
    a_thread_takes_about_a_kilobyte,
    a_huge_csv_matches_its_report,
    a_huge_people_file_is_quick,
    a_people_file_is_applied_to_a_huge_header,
]:
    if os.fork() == 0:
        check()
        os._exit(0)
    assert os.wait()[1] == 0, f"{check.__name__} failed"
