#!/usr/bin/env python3
"""Sends the costliest history that the limits allow: 200 versions of a full-size bundle of 12
items, in three scripts. Meanwhile another seller's writes have to stay quick.

Run it with the built server's path in PROGRAM. It takes a few minutes."""
import json, os, random, subprocess, tempfile, threading, time, urllib.request

PORT = os.environ.get("PORT", "8123")
CATEGORIES = ["sports", "garden", "hobbies", "other"]
SCRIPTS = {"latin": (0x61, 0x7B), "han": (0x4E00, 0x6000), "hangul": (0xAC00, 0xD000)}


def call(method, path, body=None, token=None):
    """Returns the reply's JSON and how long it took. Any status but 2xx raises."""
    headers = {"content-type": "application/json"}
    if token:
        headers["authorization"] = f"Bearer {token}"
    data = json.dumps(body).encode() if body else None
    request = urllib.request.Request(f"http://127.0.0.1:{PORT}{path}", data, headers, method=method)
    began = time.monotonic()
    return json.load(urllib.request.urlopen(request)), time.monotonic() - began


def join(name):
    return call("POST", "/join", {"name": name, "password": "a long password"})[0]["token"]


def ad(category, title, description):
    return dict(category=category, title=title, description=description, price_cents=1000, location="Leeds")


def send_bundles(script, admin):
    def text(size):
        return "".join(" " if at % 7 == 6 else chr(random.randrange(*SCRIPTS[script])) for at in range(size))

    seller, neighbor = join(script), join(script + "2")
    title, names = text(120), [text(160) for _ in range(12)]
    times, neighbor_times, ids = [], [], []

    def post_as_neighbor():
        time.sleep(0.05)
        neighbor_times.append(call("POST", "/ads", ad("other", "Lamp", ""), neighbor)[1])

    for version in range(200):
        # The first four ads take the twelve slots that the rest repeat.
        offered = names[3 * version : 3 * version + 3] if version < 4 else names
        description = "".join(f"{name} $10\n" for name in offered) + str(version)
        other = threading.Thread(target=post_as_neighbor)
        other.start()
        reply, took = call("POST", "/ads", ad(CATEGORIES[version % 4], title, description), seller)
        other.join()
        assert (reply["status"], reply["slots"]) == ("listed", 3 if version < 4 else 0), reply
        times.append(took)
        ids.append(reply["id"])

    outcome, ruling = call("POST", f"/moderation/ads/{ids[0]}/rulings", {"decision": "items", "count": 1}, admin)
    assert outcome["slots_restored"] == 2
    reads = [("/moderation/ads?limit=200", admin), (f"/moderation/ads/{ids[-1]}", admin), ("/ads?limit=200", seller)]
    read = max(call("GET", path, None, token)[1] for path, token in reads)
    print(f"{script}: post {max(times):.2f} s, neighbor {max(neighbor_times):.2f} s, ruling {ruling:.2f} s, read {read:.2f} s")
    assert len(neighbor_times) == 200 and max(neighbor_times) < 0.5


random.seed(1)
with tempfile.TemporaryDirectory() as folder:
    settings = dict(os.environ, PORT=PORT, ADMIN_NAME="admin", ADMIN_PASSWORD="a long password")
    program = os.path.abspath(os.environ["PROGRAM"])
    server = subprocess.Popen([program], cwd=folder, env=settings, stdout=subprocess.PIPE, stderr=subprocess.DEVNULL)
    try:
        server.stdout.readline()
        admin = call("POST", "/login", {"name": "admin", "password": "a long password"})[0]["token"]
        for script in SCRIPTS:
            send_bundles(script, admin)
    finally:
        server.terminate()
        server.wait()
