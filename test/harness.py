"""What the scripts share: the built server, readers from demo/reader.py, and links between them."""
import collections
import concurrent.futures
import contextlib
import dataclasses
import os
import pathlib
import resource
import select
import socket
import struct
import subprocess
import sys
import tempfile
import threading
import time
import zlib

DEMO = pathlib.Path(__file__).resolve().parent.parent / "demo"
sys.path.insert(0, str(DEMO))
from reader import CLIP, Clip, Reader

PORT = int(os.environ["PORT"])


def server_command(pages, width, height):
    options = f"--listen 127.0.0.1:{PORT} --pages {pages} --width {width} --height {height}"
    return [os.environ["PROGRAM"], *options.split()]


@contextlib.contextmanager
def server(pages, width, height):
    process = subprocess.Popen(server_command(pages, width, height), stdout=subprocess.PIPE)
    try:
        assert process.stdout.readline().startswith(b"listening")
        yield
        process.terminate()
        assert process.wait(10) == 0
    finally:
        process.kill()


def visit(page, address="127.0.0.1", network=socket.socket, port=PORT):
    connection = network(socket.AF_INET, socket.SOCK_DGRAM)
    connection.bind((address, 0))
    connection.connect(("127.0.0.1", port))
    return Reader(connection, page)


def tiles_in_view(x, y, width, height, levels):
    """The level, column and row of each tile at those levels that a view of level 0 shows. The view
    has to be wholly on the page."""
    left, top = x - width // 2, y - height // 2
    return {(level, column, row) for level in levels
            for column in range(left >> 5 + level, (left + width - 1 >> 5 + level) + 1)
            for row in range(top >> 5 + level, (top + height - 1 >> 5 + level) + 1)}


def wait_for_tiles(reader, tiles):
    missing = set(tiles)
    while missing:
        missing.discard(reader.next_tile())


def strips(sequence):
    """The costliest clip of the largest page. It moves a little with each sequence."""
    return Clip(sequence, [(3640 * i + sequence % 50, 0, 64, 32768) for i in range(8)])


def send_once(reader, clip):
    """The reader doesn't wait for the answer, or repeat the clip."""
    reader.send(CLIP, reader.ticket + clip.fields())


def link(round_trip=0, kbits=float("inf"), alter=lambda datagram: [datagram], address="127.0.0.1"):
    """Relays one reader's datagrams, with a queue of 100 on the way to it, and returns the port.
    `alter` is given each datagram, both ways, and returns those that go on in its place."""
    near, far = (socket.socket(socket.AF_INET, socket.SOCK_DGRAM) for _ in range(2))
    near.bind(("127.0.0.1", 0))
    far.bind((address, 0))  # It isn't connected, so it gets no errors while the server is down.

    def relay():
        up, down, free_at = collections.deque(), collections.deque(), 0
        while True:
            due = min((way[0][0] for way in (up, down) if way), default=time.monotonic() + 1)
            ready, _, _ = select.select([near, far], [], [], max(due - time.monotonic(), 0))
            now = time.monotonic()
            if near in ready:
                datagram, reader = near.recvfrom(2000)
                up.extend((now + round_trip / 2, request) for request in alter(datagram))
            if far in ready:
                for reply in alter(far.recv(2000)):
                    queued = sum(arrives - round_trip / 2 > now for arrives, _ in down)
                    if queued < 100:
                        free_at = max(free_at, now) + (len(reply) + 28) * 8 / (kbits * 1000)
                        down.append((free_at + round_trip / 2, reply))
            while up and up[0][0] <= now:
                far.sendto(up.popleft()[1], ("127.0.0.1", PORT))
            while down and down[0][0] <= now:
                near.sendto(down.popleft()[1], reader)

    threading.Thread(target=relay, daemon=True).start()
    return near.getsockname()[1]


def losing(is_lost):
    """Makes an `alter` for a link that only loses datagrams."""
    return lambda datagram: [] if is_lost(datagram) else [datagram]


@dataclasses.dataclass
class Run:
    """How the demo reader ended, and the contents of each file that it left, by name."""
    exit_code: int
    output: str
    complaint: str
    files: dict = dataclasses.field(repr=False)

    def expect_picture(self):
        """The reader only saves what matches the server's checksums."""
        assert (self.exit_code, self.complaint, list(self.files)) == (0, "", ["page.png"]), self
        return self.files["page.png"]

    def expect_complaint(self, words):
        assert (self.exit_code, self.complaint) == (1, f"reader.py: {words}\n"), self
        assert not self.files, self


def run_reader(port, *arguments):
    """Runs the demo reader to its end, in an empty folder."""
    with tempfile.TemporaryDirectory() as folder:
        command = [sys.executable, DEMO / "reader.py", f"127.0.0.1:{port}", *arguments]
        process = subprocess.run(command, cwd=folder, capture_output=True, text=True, timeout=200)
        files = {path.name: path.read_bytes() for path in pathlib.Path(folder).iterdir()}
        return Run(process.returncode, process.stdout, process.stderr, files)


def ask_for_page(port, *rectangles, page=1):
    return run_reader(port, str(page), "page.png", *rectangles)


def size_and_checksum(png):
    width, height = struct.unpack_from(">II", png, 16)
    lines = zlib.decompress(png[41:-16])
    pixels = b"".join(lines[at + 1:at + 1 + width] for at in range(0, len(lines), width + 1))
    return width, height, zlib.crc32(pixels)


@contextlib.contextmanager
def repeating(times_a_second, job):
    """Meanwhile, calls the job with 1, 2 and so on."""
    def run():
        started, count = time.monotonic(), 0
        while not stop.wait(max(started + count / times_a_second - time.monotonic(), 0)):
            count += 1
            job(count)

    stop, thread = threading.Event(), threading.Thread(target=run)
    thread.start()
    try:
        yield
    finally:
        stop.set()
        thread.join()


def at_once(*jobs):
    """Each job is a function and its arguments. Returns their results."""
    with concurrent.futures.ThreadPoolExecutor(len(jobs)) as pool:
        return [running.result() for running in [pool.submit(*job) for job in jobs]]


def seconds_to_start(pages, width, height):
    """Counts the server's own time on a processor, so that other scripts don't add to it."""
    def used():
        return sum(resource.getrusage(resource.RUSAGE_CHILDREN)[:2])

    before = used()
    with server(pages, width, height):
        pass
    return used() - before


def seconds_allowed_to_start():
    """No register may take over five times as long as 18 default pages do."""
    return 5 * seconds_to_start(18, 9000, 6500)
