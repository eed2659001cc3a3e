"""Starts the built program for a script, and calls it."""
import contextlib
import http.client
import json
import os
import subprocess
import time

ADMIN_TOKEN = "the-admin-token-for-scripts"


class Client:
    def __init__(self, port, token):
        self.port, self.token = port, token

    def call(self, method, path, body=None):
        connection = http.client.HTTPConnection("127.0.0.1", self.port, timeout=60)
        with contextlib.closing(connection):
            headers = {"authorization": f"Bearer {self.token}", "content-type": "application/json"}
            sent = None if body is None else json.dumps(body, ensure_ascii=False).encode()
            connection.request(method, path, sent, headers)
            reply = connection.getresponse()
            return reply.status, json.loads(reply.read() or "null")

    def ok(self, method, path, body=None):
        status, reply = self.call(method, path, body)
        assert status < 300, (method, path, status, reply)
        return reply

    def timed(self, method, path, body=None):
        """Like `ok`, and prints how long the request took."""
        started = time.monotonic()
        reply = self.ok(method, path, body)
        print(f"{time.monotonic() - started:5.2f} s  {method} {path}", flush=True)
        return reply

    def combine_all(self, numbers):
        """Combines two or more orders into the first, and returns that. They're combined in pairs,
        since each reply shows all that has been combined so far."""
        while len(numbers) > 1:
            for into, number in zip(numbers[::2], numbers[1::2]):
                whole = self.ok("POST", f"/orders/{number}/combine", {"into": into})["to"]
            numbers = numbers[::2]
        return whole

    def account(self, role):
        added = self.ok("POST", "/accounts", {"name": role, "role": role})
        return Client(self.port, self.ok("POST", f"/accounts/{added['id']}/token")["token"])


@contextlib.contextmanager
def running(offset=0):
    """Runs a copy of the server on the script's database, and yields its admin."""
    port = int(os.environ["PORT"]) + offset
    settings = {**os.environ, "PORT": str(port), "ADMIN_TOKEN": ADMIN_TOKEN}
    server = subprocess.Popen([os.environ["PROGRAM"]], env=settings)
    try:
        admin = Client(port, ADMIN_TOKEN)
        deadline = time.monotonic() + 60
        while True:
            try:
                admin.ok("GET", "/orders")
                break
            except ConnectionError:
                assert server.poll() is None and time.monotonic() < deadline, "it didn't start"
                time.sleep(0.05)
        yield admin
    finally:
        server.terminate()
        server.wait()
