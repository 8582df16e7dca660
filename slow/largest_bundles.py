#!/usr/bin/env python3
"""Sends the costliest history that the limits allow: 200 versions of a full-size bundle of 12
items, in three scripts. Meanwhile another seller's writes have to stay quick. It then does so
again, but has the last one held back, and sent again by a grant.

Run it with the built server's path in PROGRAM. It takes a few minutes."""
import json, os, random, subprocess, tempfile, threading, time, urllib.error, urllib.request

PORT = os.environ.get("PORT", "8123")
SCRIPTS = {"latin": (0x61, 0x7B), "han": (0x4E00, 0x6000), "hangul": (0xAC00, 0xD000)}


def call(method, path, body=None, token=None):
    """Returns the reply's JSON and how long it took. Any status but 2xx raises."""
    headers = {"content-type": "application/json"}
    if token:
        headers["authorization"] = f"Bearer {token}"
    data = json.dumps(body).encode() if body else None
    request = urllib.request.Request(f"http://127.0.0.1:{PORT}{path}", data, headers, method=method)
    began = time.monotonic()
    return json.load(urllib.request.urlopen(request)), time.monotonic() - began


def join(name):
    return call("POST", "/join", {"name": name, "password": "a long password"})[0]["token"]


def ad(category, title, description):
    return dict(category=category, title=title, description=description, price_cents=1000, location="Leeds")


def send_bundles(script, admin, is_appealed):
    def text(size):
        return "".join(" " if at % 7 == 6 else chr(random.randrange(*SCRIPTS[script])) for at in range(size))

    seller, neighbor = join(f"{script}{is_appealed}"), join(f"{script}{is_appealed}2")
    title, names = text(120), [text(160) for _ in range(12)]
    times, neighbor_times, ids = [], [], []

    def post_as_neighbor():
        time.sleep(0.05)
        neighbor_times.append(call("POST", "/ads", ad("other", "Lamp", ""), neighbor)[1])

    def count(id, items):
        return call("POST", f"/moderation/ads/{id}/rulings", {"decision": "items", "count": items}, admin)

    def bundle(version):
        return ad("sports", title, "".join(f"{name} $10\n" for name in names) + str(version))

    # It takes a moderator to get twelve items on one list.
    count(call("POST", "/ads", bundle(0), seller)[0]["id"], 1)
    first = call("POST", "/ads", bundle(0), seller)[0]["id"]
    assert count(first, 12)[0]["slots_restored"] == -11

    def beside_neighbor(*request):
        other = threading.Thread(target=post_as_neighbor)
        other.start()
        outcome = call(*request)
        other.join()
        return outcome

    for version in range(2, 198 if is_appealed else 200):
        reply, took = beside_neighbor("POST", "/ads", bundle(version), seller)
        assert (reply["status"], reply["slots"]) == ("listed", 0) and reply["items"] == 12, reply
        times.append(took)
        ids.append(reply["id"])

    if is_appealed:
        names[-1] = text(160)
        held = call("POST", "/ads", bundle(198), seller)[0]
        assert held["status"] == "over_limit", held
        asked = {"asks": {"decision": "items", "count": 11}, "reason": text(500)}
        appeal, opening = call("POST", f"/ads/{held['id']}/appeals", asked, seller)
        path = f"/moderation/appeals/{appeal['id']}"
        review = call("GET", path, None, admin)[1]
        if script == "han":
            grant = beside_neighbor("POST", f"/moderation/ads/{held['id']}/rulings", asked["asks"], admin)[1]
        else:
            grant = beside_neighbor("POST", f"{path}/answer", {"grant": True, "note": text(500)}, admin)[1]
        resent = call("GET", "/appeals", None, seller)[0]["appeals"][0]["resent"]
        assert call("GET", f"/ads/{resent}", None, seller)[0]["status"] == "listed"
        print(f"{script}: appeal {opening:.2f} s, review {review:.2f} s, grant {grant:.2f} s, neighbor {neighbor_times[-1]:.2f} s")
        assert len(neighbor_times) == 197 and max(neighbor_times) < 0.5
        return

    # A correction goes through every version before it finds that twelve items don't fit.
    began = time.monotonic()
    try:
        call("PUT", f"/ads/{ids[-1]}/category", {"category": "garden"}, seller)
        raise AssertionError("twelve items were moved")
    except urllib.error.HTTPError as refusal:
        assert json.load(refusal)["error"] == "over_limit"
        print(f"{script}: refused correction {time.monotonic() - began:.2f} s")

    # The last version takes over the first one's slots, and then gives them back.
    rulings = [count(ids[-1], 12), count(first, 1), count(ids[-1], 1)]
    assert [outcome["slots_restored"] for outcome, _ in rulings] == [0, 0, 11]
    reply, correction = call("PUT", f"/ads/{ids[-1]}/category", {"category": "garden"}, seller)
    assert (reply["status"], reply["ad"]["category"]) == ("listed", "garden"), reply
    ruling = max(took for _, took in rulings)
    reads = [("/moderation/ads?limit=200", admin), (f"/moderation/ads/{ids[-1]}", admin), ("/ads?limit=200", seller)]
    read = max(call("GET", path, None, token)[1] for path, token in reads)
    print(f"{script}: post {max(times):.2f} s, neighbor {max(neighbor_times):.2f} s, ruling {ruling:.2f} s, correction {correction:.2f} s, read {read:.2f} s")
    assert len(neighbor_times) == 198 and max(neighbor_times) < 0.5


random.seed(1)
with tempfile.TemporaryDirectory() as folder:
    settings = dict(os.environ, PORT=PORT, ADMIN_NAME="admin", ADMIN_PASSWORD="a long password")
    program = os.path.abspath(os.environ["PROGRAM"])
    server = subprocess.Popen([program], cwd=folder, env=settings, stdout=subprocess.PIPE, stderr=subprocess.DEVNULL)
    try:
        server.stdout.readline()
        admin = call("POST", "/login", {"name": "admin", "password": "a long password"})[0]["token"]
        for script in SCRIPTS:
            for is_appealed in (False, True):
                send_bundles(script, admin, is_appealed)
    finally:
        server.terminate()
        server.wait()
