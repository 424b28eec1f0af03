"""Takes a large model through several routes, and checks their replies. Scripts in test/ and slow/ share these."""
import json

from service import call, copy_of, download, encode, history, upload

MAX_BODY = 16 << 20


def coarsen(draft, request):
    """Returns the reply, which has to be the preview's, and leave the upload's area and storage."""
    previewed = call(200, "POST", draft + "/coarsen/preview", request)
    report = call(200, "POST", draft + "/coarsen", request)
    assert report == previewed
    after = call(200, "GET", draft)
    before = call(200, "GET", f"/networks/{after['original_id']}")
    assert after["counts"]["basins"] == report["basins_after"]
    assert (after["total_area"], after["total_storage"]) == (before["total_area"], before["total_storage"])
    return report


def merge_all_but_last(model):
    """The model's basins have to be connected, and its last has to be behind a protected barrier."""
    size = len(encode({"name": "Region", "model": model}))
    assert 0.9 * MAX_BODY < size <= MAX_BODY, size
    ids = [basin["id"] for basin in model["basins"]]
    original = upload(model)
    draft = copy_of(original)
    downloaded = download(draft)
    assert len(json.loads(downloaded)["basins"]) == len(ids)
    again = upload(downloaded)
    assert download(again) == downloaded
    call(204, "DELETE", again)
    assert len(call(200, "GET", draft + "/trace")["basins"]) == len(ids)

    refusal = call(409, "POST", draft + "/merges", {"basins": ids, "new_basin": "all"})
    assert [link["id"] for link in refusal["obstacles"]["protected_barriers"]] == ["dike"]

    # Small merges come first, so that the large one meets any plans that Postgres has kept for them.
    small_merges = min(60, len(ids) - 3)
    grown = ids[0]
    for n in range(1, small_merges + 1):
        call(201, "POST", draft + "/merges", {"basins": [grown, ids[n]], "new_basin": f"m{n}"})
        grown = f"m{n}"
    call(201, "POST", draft + "/merges", {"basins": [grown] + ids[small_merges + 1 : -1], "new_basin": "all"})

    before, after = call(200, "GET", original), call(200, "GET", draft)
    assert after["counts"]["basins"] == 2 and after["counts"]["links"] == 1
    assert after["total_area"] == before["total_area"]
    assert after["total_storage"] == before["total_storage"]
    assert len(call(200, "GET", draft + "/trace/all")["originals"]) == len(ids) - 1
    assert len(list(history(draft))) == small_merges + 2
    call(204, "DELETE", draft)
    call(204, "DELETE", original)
