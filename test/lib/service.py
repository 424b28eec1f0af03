"""Starts the built program, and takes a model through every route."""
import contextlib
import json
import os
import subprocess
import time
import urllib.error
import urllib.request
from decimal import Decimal

URL = os.environ["URL"]
TOKEN = "the-admin-token-for-scripts"
MAX_BODY = 16 << 20


def encode(body):
    return json.dumps(body, separators=(",", ":")).encode()


def send(method, path, body=None):
    """Returns the status and the reply's bytes. A body that's already bytes is sent as it is."""
    headers = {"Authorization": f"Bearer {TOKEN}", "Content-Type": "application/json"}
    data = body if body is None or isinstance(body, bytes) else encode(body)
    started = time.monotonic()
    try:
        reply = urllib.request.urlopen(urllib.request.Request(URL + path, data, headers, method=method))
    except urllib.error.HTTPError as refusal:
        reply = refusal
    text = reply.read()
    print(f"{time.monotonic() - started:6.2f} s  {reply.status} {method} {path}", flush=True)
    return reply.status, text


def call(status, method, path, body=None):
    """Returns the JSON reply, whose numbers are exact."""
    actual, text = send(method, path, body)
    assert actual == status, (actual, text[:500])
    return json.loads(text, parse_float=Decimal) if text.startswith(b"{") else text


def upload(model):
    """Returns the network's path. The model may be a download."""
    body = b'{"name":"Region","model":%s}' % (model if isinstance(model, bytes) else encode(model))
    return f"/networks/{call(201, 'POST', '/networks', body)['id']}"


def download(network):
    status, text = send("GET", network + "/model")
    assert status == 200, (status, text[:500])
    return text


def copy_of(network):
    return f"/networks/{call(201, 'POST', network + '/copies', {'name': 'Coarse'})['id']}"


def coarsen(draft, request):
    """Returns the reply, which has to be the preview's, and leave the upload's area and storage."""
    previewed = call(200, "POST", draft + "/coarsen/preview", request)
    report = call(200, "POST", draft + "/coarsen", request)
    assert report == previewed
    after = call(200, "GET", draft)
    before = call(200, "GET", f"/networks/{after['original_id']}")
    assert after["counts"]["basins"] == report["basins_after"]
    assert (after["total_area"], after["total_storage"]) == (before["total_area"], before["total_storage"])
    return report


def history(network):
    after = ""
    while after is not None:
        page = call(200, "GET", f"{network}/merges?after={after}")
        yield from page["items"]
        after = page.get("next")


@contextlib.contextmanager
def running():
    server = subprocess.Popen([os.environ["PROGRAM"]], env={**os.environ, "ADMIN_TOKEN": TOKEN})
    try:
        for _ in range(600):
            with contextlib.suppress(OSError):
                urllib.request.urlopen(URL + "/healthz")
                break
            time.sleep(0.1)
        yield
    finally:
        server.terminate()
        server.wait()


def merge_all_but_last(model):
    """The model's basins have to be connected, and its last has to be behind a protected barrier."""
    size = len(encode({"name": "Region", "model": model}))
    assert 0.9 * MAX_BODY < size <= MAX_BODY, size
    ids = [basin["id"] for basin in model["basins"]]
    original = upload(model)
    draft = f"/networks/{call(201, 'POST', original + '/copies', {'name': 'Coarse'})['id']}"
    downloaded = download(draft)
    assert len(json.loads(downloaded)["basins"]) == len(ids)
    again = upload(downloaded)
    assert download(again) == downloaded
    call(204, "DELETE", again)
    assert len(call(200, "GET", draft + "/trace")["basins"]) == len(ids)

    refusal = call(409, "POST", draft + "/merges", {"basins": ids, "new_basin": "all"})
    assert [link["id"] for link in refusal["obstacles"]["protected_barriers"]] == ["dike"]

    # Small merges come first, so that the large one meets any plans that Postgres has kept for them.
    small_merges = min(60, len(ids) - 3)
    grown = ids[0]
    for n in range(1, small_merges + 1):
        call(201, "POST", draft + "/merges", {"basins": [grown, ids[n]], "new_basin": f"m{n}"})
        grown = f"m{n}"
    call(201, "POST", draft + "/merges", {"basins": [grown] + ids[small_merges + 1 : -1], "new_basin": "all"})

    before, after = call(200, "GET", original), call(200, "GET", draft)
    assert after["counts"]["basins"] == 2 and after["counts"]["links"] == 1
    assert after["total_area"] == before["total_area"]
    assert after["total_storage"] == before["total_storage"]
    assert len(call(200, "GET", draft + "/trace/all")["originals"]) == len(ids) - 1
    assert len(list(history(draft))) == small_merges + 2
    call(204, "DELETE", draft)
    call(204, "DELETE", original)
