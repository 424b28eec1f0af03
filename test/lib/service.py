"""Starts the built program, and calls it as its admin."""
import contextlib
import json
import os
import subprocess
import time
import urllib.error
import urllib.request
from decimal import Decimal

URL = os.environ["URL"]
TOKEN = "the-admin-token-for-scripts"


def encode(body):
    return json.dumps(body, separators=(",", ":")).encode()


def send(method, path, body=None, idempotency_key=None):
    """Returns the status and the reply's bytes. A body that's already bytes is sent as it is."""
    headers = {"Authorization": f"Bearer {TOKEN}", "Content-Type": "application/json"}
    if idempotency_key:
        headers["Idempotency-Key"] = idempotency_key
    data = body if body is None or isinstance(body, bytes) else encode(body)
    started = time.monotonic()
    try:
        reply = urllib.request.urlopen(urllib.request.Request(URL + path, data, headers, method=method))
    except urllib.error.HTTPError as refusal:
        reply = refusal
    text = reply.read()
    print(f"{time.monotonic() - started:6.2f} s  {reply.status} {method} {path}", flush=True)
    return reply.status, text


def call(status, method, path, body=None):
    """Returns the JSON reply, whose numbers are exact."""
    actual, text = send(method, path, body)
    assert actual == status, (actual, text[:500])
    return json.loads(text, parse_float=Decimal) if text.startswith(b"{") else text


def upload(model):
    """Returns the network's path. The model may be a download."""
    body = b'{"name":"Region","model":%s}' % (model if isinstance(model, bytes) else encode(model))
    return f"/networks/{call(201, 'POST', '/networks', body)['id']}"


def download(network):
    status, text = send("GET", network + "/model")
    assert status == 200, (status, text[:500])
    return text


def copy_of(network):
    return f"/networks/{call(201, 'POST', network + '/copies', {'name': 'Coarse'})['id']}"


def history(network):
    after = ""
    while after is not None:
        page = call(200, "GET", f"{network}/merges?after={after}")
        yield from page["items"]
        after = page.get("next")


@contextlib.contextmanager
def running():
    server = subprocess.Popen([os.environ["PROGRAM"]], env={**os.environ, "ADMIN_TOKEN": TOKEN})
    try:
        for _ in range(600):
            with contextlib.suppress(OSError):
                urllib.request.urlopen(URL + "/healthz")
                break
            time.sleep(0.1)
        yield
    finally:
        server.terminate()
        server.wait()
