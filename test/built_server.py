"""Runs the built server and calls it, for the scripts beside this file."""
import contextlib
import fcntl
import http.cookiejar
import json
import os
import subprocess
import time
import urllib.request
import uuid

URL = os.environ["URL"]
LOGIN = {"email": "cora@example.com", "password": "a-long-password"}

# These scripts may run beside each other, but not beside play.sh, which says why.
turn = open(os.path.join(os.path.dirname(__file__), "play.sh"))
fcntl.flock(turn, fcntl.LOCK_SH)

cookies = http.cookiejar.CookieJar()
browser = urllib.request.build_opener(urllib.request.ProxyHandler({}), urllib.request.HTTPCookieProcessor(cookies))


def call(export, **arguments):
    headers = {"Content-Type": "application/json", "Idempotency-Key": str(uuid.uuid4()), "Origin": URL}
    request = urllib.request.Request(f"{URL}/_calls/{export}", json.dumps(arguments).encode(), headers)
    with browser.open(request, timeout=60) as reply:
        return json.load(reply)


@contextlib.contextmanager
def server(folder, admin=LOGIN):
    settings = {"DATA": f"{folder}/data", "ADMIN_EMAIL": admin["email"], "ADMIN_PASSWORD": admin["password"]}
    process = subprocess.Popen([os.environ["PROGRAM"]], env=os.environ | settings, stderr=subprocess.DEVNULL)
    try:
        wait_until_serving()
        yield
    finally:
        process.kill()
        process.wait()


def wait_until_serving():
    for _ in range(600):
        with contextlib.suppress(OSError), browser.open(f"{URL}/healthz", timeout=5):
            return
        time.sleep(0.1)
    raise SystemExit("The server didn't start.")
