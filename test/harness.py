"""Starts the built server, and connects demo/reader.py to it."""
import contextlib
import os
import pathlib
import socket
import subprocess
import sys

sys.path.insert(0, str(pathlib.Path(__file__).resolve().parent.parent / "demo"))
from reader import Reader

PORT = int(os.environ["PORT"])


@contextlib.contextmanager
def server(pages, width, height):
    options = f"--listen 127.0.0.1:{PORT} --pages {pages} --width {width} --height {height}"
    process = subprocess.Popen([os.environ["PROGRAM"], *options.split()], stdout=subprocess.PIPE)
    try:
        assert process.stdout.readline().startswith(b"listening")
        yield
        process.terminate()
        assert process.wait(10) == 0
    finally:
        process.kill()


def visit(page, address="127.0.0.1", network=socket.socket, port=PORT):
    connection = network(socket.AF_INET, socket.SOCK_DGRAM)
    connection.bind((address, 0))
    connection.connect(("127.0.0.1", port))
    return Reader(connection, page)
