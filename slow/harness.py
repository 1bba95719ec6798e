"""What the scripts in this folder share: a server to run, and a client for it.

Each script is given PROGRAM [PORT], which are read here.
"""
import http.client
import json
import os
import subprocess
import sys
import tempfile
import time
from contextlib import contextmanager

PROGRAM = os.path.abspath(sys.argv[1])
PORT = int(sys.argv[2]) if len(sys.argv) > 2 else 8097
ITEMS, WRITERS = 100_000, 40


class Client:
    def __init__(self, token=None):
        self.connection = http.client.HTTPConnection("127.0.0.1", PORT, timeout=200)
        self.headers = {"content-type": "application/json"}
        if token:
            self.headers["authorization"] = f"Bearer {token}"

    def call(self, method, path, body=None, status=200):
        self.connection.request(method, path, body and json.dumps(body), self.headers)
        response = self.connection.getresponse()
        reply = response.read()
        assert response.status == status, (method, path, response.status, reply[:300])
        return json.loads(reply or "null")

    def timed(self, label, *request):
        began = time.monotonic()
        reply = self.call(*request)
        print(f"{label}: {time.monotonic() - began:.2f} s", flush=True)
        return reply

    def draft_change(self, steps):
        return "/changes/" + self.call("POST", "/changes", {"steps": {"article": steps}}, 201)["id"]

    def publish_model(self, names, more_steps=()):
        """Publishes version 1, in which an article has these text fields."""
        change = self.draft_change([{"op": "add", "field": name, "kind": "text"} for name in names] + list(more_steps))
        self.call("POST", f"{change}/publish", {"revision": 1})

    def new_draft(self, fields):
        """Starts a draft of an article in version 1, and returns its path."""
        return "/drafts/" + self.call("POST", "/drafts", draft_of(fields), 201)["id"]

    def new_entry(self, fields):
        """Publishes an article in version 1, and returns its path."""
        return "/entries/article/" + self.call("POST", f"{self.new_draft(fields)}/publish", {"revision": 1})["id"]


def draft_of(fields):
    return {"content_type": "article", "model_version": 1, "fields": fields}


def try_and_publish(admin, label, steps, losses):
    """Times a change to a full store."""
    change = admin.draft_change(steps)
    trial = admin.timed(f"trial of {label}", "GET", f"{change}/trial?limit=200")
    assert trial["entries_tried"] + trial["drafts_tried"] == ITEMS and trial["losses"] == losses
    approval = {"revision": 1, "accept_losses": trial.get("losses_fingerprint")}
    admin.timed(f"publication of {label}", "POST", f"{change}/publish", approval)


def log_in():
    return Client().call("POST", "/login", {"name": "root", "password": "root passphrase"})["token"]


@contextmanager
def serving(program, folder):
    settings = {"PORT": str(PORT), "ADMIN_NAME": "root", "ADMIN_PASSWORD": "root passphrase"}
    server = subprocess.Popen(
        [program], cwd=folder, env=os.environ | settings, stdout=subprocess.PIPE, stderr=subprocess.DEVNULL
    )
    try:
        server.stdout.readline()
        yield server
    finally:
        server.terminate()
        server.wait()


def run(scene):
    """Calls `scene` while a new server runs, and prints the server's peak memory."""
    with tempfile.TemporaryDirectory() as folder, serving(PROGRAM, folder) as server:
        scene()
        with open(f"/proc/{server.pid}/status") as status:
            print(next(line for line in status if line.startswith("VmHWM")), end="")
