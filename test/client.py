"""Starts the built server and calls it, for the scripts in test/ and slow/."""
import json
import os
import subprocess
import time
import urllib.error
import urllib.parse
import urllib.request

ADMIN = "the-admin-token-for-this-script"


def with_server(scene):
    server = subprocess.Popen([os.environ["PROGRAM"]], env={**os.environ, "ADMIN_TOKEN": ADMIN})
    try:
        wait_until_ready()
        scene()
    finally:
        server.terminate()
        server.wait()


def wait_until_ready():
    for _ in range(600):
        try:
            return urllib.request.urlopen(os.environ["URL"] + "/healthz")
        except OSError:
            time.sleep(0.1)
    raise TimeoutError("the server didn't start")


def call(token, path, body=None, status=200):
    data = None if body is None else json.dumps(body, separators=(",", ":")).encode()
    headers = {"authorization": f"Bearer {token}", "content-type": "application/json"}
    began = time.monotonic()
    try:
        reply = urllib.request.urlopen(urllib.request.Request(os.environ["URL"] + path, data, headers))
    except urllib.error.HTTPError as refusal:
        reply = refusal
    text = reply.read()
    print(f"{path}: {time.monotonic() - began:.2f} s, {len(data or '')} bytes in, {len(text)} out")
    assert reply.status == status, (reply.status, text[:300])
    return json.loads(text)


def add_account(role):
    account = call(ADMIN, "/accounts", {"name": role, "role": role}, 201)
    return call(ADMIN, f"/accounts/{account['id']}/token", {}, 201)["token"]


class Team:
    """A new editor and a new reviewer. A `batch` is a reply that shows one with its report."""

    def __init__(self):
        self.editor, self.reviewer = add_account("editor"), add_account("reviewer")

    def get(self, path):
        return call(self.editor, path)

    def submit(self, changes, status=201):
        return call(self.editor, "/batches", {"title": "An edit", "changes": changes}, status)

    def recheck(self, batch, status=200):
        return call(self.editor, f"/batches/{batch['id']}/recheck", {}, status)

    def excuse(self, batch):
        body = {"report_id": batch["report"]["id"], "reason": "A drill"}
        return call(self.reviewer, f"/batches/{batch['id']}/exception", body, 201)

    def release(self, batch, status=200):
        body = {"report_id": batch["report"]["id"]}
        return call(self.reviewer, f"/batches/{batch['id']}/release", body, status)

    def publish(self, changes, may_trap=False):
        """Submits a batch and releases it. Unless it may trap, it mustn't need an exception."""
        batch = self.submit(changes)
        if may_trap and batch["report"]["needs_exception"]:
            self.excuse(batch)
        return self.release(batch)

    def areas(self, batch, **query):
        """The first page of its report's areas."""
        path = f"/reports/{batch['report']['id']}/areas?{urllib.parse.urlencode(query)}"
        return call(self.reviewer, path)["items"]


def area_counts(batch):
    """How many areas each class has."""
    return [found["area_count"] for found in batch["report"]["vehicles"]]


def outline(areas):
    """The problem, number of segments and address count of each area."""
    return [(area["problem"], len(area["segments"]), area["address_count"]) for area in areas]


def timed(work):
    began = time.monotonic()
    work()
    return time.monotonic() - began


def psql(statement):
    command = ["psql", os.environ["DATABASE_URL"], "-Atc", statement]
    return subprocess.run(command, check=True, capture_output=True, text=True).stdout
