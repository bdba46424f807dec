#!/usr/bin/env python3
"""Checks what the demo reader and the server say when they can't do as they're asked."""
import subprocess
import time

from harness import PORT, ask_for_page, run_reader, server, server_command, visit


def no_server():
    for arguments in [["1", "page.png"], ["contents"]]:
        started = time.monotonic()
        run = run_reader(PORT, *arguments)
        assert run.exit_code == 1 and not run.files, run
        assert run.complaint.startswith("reader.py: ") and "Connection refused" in run.complaint, run
        assert time.monotonic() - started < 5, "it waited for an answer"


def no_such_page():
    for page in [0, 5]:
        ask_for_page(PORT, page=page).expect_complaint("no such page")


def no_file():
    run = run_reader(PORT, "1")
    assert run.exit_code == 1 and "Usage: reader.py HOST:PORT PAGE FILE" in run.complaint, run
    assert not run.output and not run.files, run


def too_many_readings():
    neighbors = [visit(1) for _ in range(32)]
    for neighbor in neighbors:
        neighbor.look_at(0, 0, 0, 1, 1)
        neighbor.next_tile()

    run = ask_for_page(PORT)
    run.expect_complaint("busy")
    assert run.output == "page 1 of 4 is 200 by 150\n", run

    run = run_reader(PORT, "contents")
    headings = [f"{page} Baptisms in the Parish of Kilcloonagh, {1830 + page}" for page in [1, 2, 3, 4]]
    assert run.exit_code == 0 and run.output.splitlines() == headings, run


def port_in_use():
    second = subprocess.run(server_command(1, 1, 1), capture_output=True, text=True, timeout=60)
    assert second.returncode == 1 and "the address is already in use" in second.stderr, second
    assert "listening" not in second.stdout, second


no_server()
with server(4, 200, 150):
    no_such_page()
    no_file()
    too_many_readings()
    port_in_use()
