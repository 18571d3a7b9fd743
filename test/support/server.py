"""Starts the built server, and talks to it. PROGRAM is its path, and PORT is a free port."""
import contextlib
import os
import socket
import subprocess

HOST, PORT = "127.0.0.1", int(os.environ["PORT"])

# These are README.md's, in bytes.
PADDED = 400
LONGEST_REQUEST = 1500
LONGEST_REPLY = 1200


@contextlib.contextmanager
def running_server():
    """Gives the server's process, and afterward expects it to stop cleanly when it's told to."""
    command = [os.environ["PROGRAM"], "--listen", f"{HOST}:{PORT}"]
    with subprocess.Popen(command, stdout=subprocess.PIPE) as server:
        try:
            assert server.stdout.readline().startswith(b"listening")
            yield server
            server.terminate()
            assert server.wait(10) == 0
        finally:
            server.kill()


class Client(socket.socket):
    """One sender, with a port of its own. A request is only padded if `pad_to` is given."""

    def __init__(self):
        super().__init__(socket.AF_INET, socket.SOCK_DGRAM)
        self.connect((HOST, PORT))
        self.settimeout(10)

    def send_request(self, request, pad_to=0):
        self.send(request.ljust(pad_to).encode())

    def next_reply(self):
        return self.recv(65536).decode()

    def ask(self, request, pad_to=0):
        self.send_request(request, pad_to)
        reply = self.next_reply()
        assert len(reply) <= min(LONGEST_REPLY, 3 * max(len(request), pad_to)), request
        return reply
