"""Starts the built server, and connects demo/reader.py to it."""
import collections
import concurrent.futures
import contextlib
import os
import pathlib
import resource
import select
import socket
import subprocess
import sys
import tempfile
import threading
import time

DEMO = pathlib.Path(__file__).resolve().parent.parent / "demo"
sys.path.insert(0, str(DEMO))
from reader import Reader

PORT = int(os.environ["PORT"])
SAVED = (0, "", True)


@contextlib.contextmanager
def server(pages, width, height):
    options = f"--listen 127.0.0.1:{PORT} --pages {pages} --width {width} --height {height}"
    process = subprocess.Popen([os.environ["PROGRAM"], *options.split()], stdout=subprocess.PIPE)
    try:
        assert process.stdout.readline().startswith(b"listening")
        yield
        process.terminate()
        assert process.wait(10) == 0
    finally:
        process.kill()


def visit(page, address="127.0.0.1", network=socket.socket, port=PORT):
    connection = network(socket.AF_INET, socket.SOCK_DGRAM)
    connection.bind((address, 0))
    connection.connect(("127.0.0.1", port))
    return Reader(connection, page)


def link(round_trip, kbits=float("inf"), loses=lambda datagram: False, address="127.0.0.1"):
    """Relays one reader's datagrams, with a queue of 100 on the way to it, and returns the port.
    `loses` is asked about each datagram, both ways."""
    near, far = (socket.socket(socket.AF_INET, socket.SOCK_DGRAM) for _ in range(2))
    near.bind(("127.0.0.1", 0))
    far.bind((address, 0))
    far.connect(("127.0.0.1", PORT))

    def relay():
        up, down, free_at = collections.deque(), collections.deque(), 0
        while True:
            due = min((way[0][0] for way in (up, down) if way), default=time.monotonic() + 1)
            ready, _, _ = select.select([near, far], [], [], max(due - time.monotonic(), 0))
            now = time.monotonic()
            if near in ready:
                request, reader = near.recvfrom(1200)
                if not loses(request):
                    up.append((now + round_trip / 2, request))
            if far in ready:
                reply = far.recv(1200)
                queued = sum(arrives - round_trip / 2 > now for arrives, _ in down)
                if not loses(reply) and queued < 100:
                    free_at = max(free_at, now) + (len(reply) + 28) * 8 / (kbits * 1000)
                    down.append((free_at + round_trip / 2, reply))
            while up and up[0][0] <= now:
                far.send(up.popleft()[1])
            while down and down[0][0] <= now:
                near.sendto(down.popleft()[1], reader)

    threading.Thread(target=relay, daemon=True).start()
    return near.getsockname()[1]


def save(port, *rectangles):
    """Runs the demo reader on page 1, and returns its exit code, its complaint, and whether it
    saved anything. It fails unless what it has got matches the server's checksums."""
    with tempfile.TemporaryDirectory() as folder:
        path = pathlib.Path(folder) / "page.png"
        command = [sys.executable, DEMO / "reader.py", f"127.0.0.1:{port}", "1", path, *rectangles]
        process = subprocess.run(command, capture_output=True, text=True, timeout=200)
        return process.returncode, process.stderr, path.exists()


def at_once(*jobs):
    """Each job is a function and its arguments. Returns their results."""
    with concurrent.futures.ThreadPoolExecutor(len(jobs)) as pool:
        return [running.result() for running in [pool.submit(*job) for job in jobs]]


def seconds_to_start(pages, width, height):
    """Counts the server's own time on a processor, so that other scripts don't add to it."""
    def used():
        return sum(resource.getrusage(resource.RUSAGE_CHILDREN)[:2])

    before = used()
    with server(pages, width, height):
        pass
    return used() - before
