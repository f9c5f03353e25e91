"""What the scripts share. They run two copies of the built server on one database."""
import contextlib
import json
import os
import secrets
import subprocess
import time
import urllib.error
import urllib.request
from concurrent.futures import ThreadPoolExecutor

MOST_PIECES, MOST_LINES = 1_000_000, 500
ADMIN = secrets.token_hex(16)
PORTS = [int(os.environ["PORT"]), int(os.environ["PORT"]) + 1]
opener = urllib.request.build_opener(urllib.request.ProxyHandler({}))


def call(token, path, body=None, port=PORTS[0], refused=None):
    """Fails unless the request is taken, or else is `refused` with that status."""
    request = urllib.request.Request(
        f"http://127.0.0.1:{port}{path}",
        data=None if body is None else json.dumps(body, indent=8).encode(),
        headers={"authorization": f"Bearer {token}", "content-type": "application/json"},
    )
    try:
        with opener.open(request, timeout=60) as reply:
            assert refused is None, f"{path} got {reply.status}"
            return json.load(reply)
    except urllib.error.HTTPError as error:
        assert error.code == refused, f"{path} got {error.code}: {error.read()}"
        return json.load(error)


def call_both(token, path, body, refused=None):
    with ThreadPoolExecutor(2) as pool:
        first, second = pool.map(lambda port: call(token, path, body, port, refused), PORTS)
    assert first == second, (first, second)
    return first


def wait_until_up(port):
    for _ in range(600):
        try:
            return opener.open(f"http://127.0.0.1:{port}/healthz", timeout=5).close()
        except OSError:
            time.sleep(0.1)
    raise AssertionError("the server didn't start")


def new_party(name, kind):
    party = {"id": call(ADMIN, "/organizations", {"name": name, "kind": kind})["id"]}
    named = {"organization_id": party["id"], "name": name}
    party["site"] = call(ADMIN, "/sites", named)["id"]
    for role in ["clerk", "manager"]:
        account = call(ADMIN, "/accounts", {**named, "role": role})
        party[role] = call(ADMIN, f"/accounts/{account['id']}/token", {})["token"]
    return party


def check_balance(laundry):
    total = call(laundry["manager"], f"/owners/{laundry['id']}/balance")["total"]
    piles = ["clean", "soiled", "lost", "condemned", "provisional"]
    assert sum(total[pile] for pile in piles) == total["issued"], total
    return total


@contextlib.contextmanager
def serving(database_urls):
    """Runs a copy on each port, which reaches the database by that address."""
    servers = [
        subprocess.Popen([os.environ["PROGRAM"]], env={
            **os.environ, "PORT": str(port), "ADMIN_TOKEN": ADMIN, "DATABASE_URL": url,
        })
        for port, url in zip(PORTS, database_urls)
    ]
    try:
        for port in PORTS:
            wait_until_up(port)
        yield
    finally:
        for server in servers:
            server.terminate()
        for server in servers:
            server.wait()
