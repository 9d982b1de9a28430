"""Helpers for the scripts that run the built program."""
import contextlib
import json
import os
import secrets
import subprocess
import time
import urllib.error
import urllib.request

ADMIN = secrets.token_hex(16)
ALLOWS_ALL = {"call": True, "email": True, "letter": True}


class Server:
    def __init__(self, port):
        self.url = f"http://127.0.0.1:{port}"

    def call(self, method, path, body=None, token=ADMIN, key=None):
        """Returns the reply's status and its JSON."""
        request = urllib.request.Request(
            self.url + path,
            method=method,
            data=None if body is None else json.dumps(body).encode(),
            headers={"authorization": f"Bearer {token}", "content-type": "application/json"},
        )
        if key is not None:
            request.add_header("idempotency-key", key)
        try:
            reply = urllib.request.urlopen(request, timeout=120)
        except urllib.error.HTTPError as refusal:
            reply = refusal
        with reply:
            return reply.status, json.loads(reply.read() or "null")

    def ok(self, method, path, body=None, token=ADMIN):
        status, reply = self.call(method, path, body, token)
        assert status < 300, (method, path, status, reply)
        return reply

    def timed(self, method, path, body=None, token=ADMIN):
        started = time.time()
        reply = self.ok(method, path, body, token)
        print(f"{time.time() - started:6.2f} s  {method} {path}", flush=True)
        return reply

    def add_volunteer(self, class_year):
        """Returns the new volunteer's token."""
        account = {"name": "Ann", "role": "volunteer", "class_year": class_year}
        account_id = self.ok("POST", "/accounts", account)["id"]
        return self.ok("POST", f"/accounts/{account_id}/token")["token"]


def psql(*commands):
    """Sends each command straight to the database, in a transaction of its own."""
    for command in commands:
        subprocess.run(
            ["psql", os.environ["DATABASE_URL"], "-q", "-v", "ON_ERROR_STOP=1", "-c", command],
            check=True,
        )


def number(query):
    return int(subprocess.check_output(["psql", os.environ["DATABASE_URL"], "-At", "-c", query]))


@contextlib.contextmanager
def running(copy=0):
    """Runs a copy of the program, on a port of its own."""
    port = int(os.environ["PORT"]) + copy
    settings = {**os.environ, "PORT": str(port), "ADMIN_TOKEN": ADMIN}
    with open(f"server-{copy}.log", "w") as log:
        process = subprocess.Popen([os.environ["PROGRAM"]], env=settings, stdout=log, stderr=log)
    try:
        server = Server(port)
        for _ in range(600):
            assert process.poll() is None, open(log.name).read()
            with contextlib.suppress(OSError):
                if server.call("GET", "/cap")[0] == 200:
                    break
            time.sleep(0.1)
        else:
            raise TimeoutError("the server didn't start")
        yield server
    finally:
        process.terminate()
        process.wait()
