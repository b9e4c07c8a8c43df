#!/usr/bin/env python3
# Loads the built server with far more than a lander carries: 200 instruments with the longest
# texts, proposed for one deck in one call.
import json, os, re, subprocess, time, urllib.error, urllib.request

COUNT = 200


class Client:
    def __init__(self):
        self.cookie = ""

    def call(self, path, **arguments):
        body = json.dumps(arguments).encode()
        headers = {"content-type": "application/json", "origin": os.environ["URL"], "cookie": self.cookie}
        request = urllib.request.Request(f"{os.environ['URL']}/_calls/{path}", body, headers)
        try:
            reply = urllib.request.urlopen(request, timeout=30)
        except urllib.error.HTTPError as refusal:
            raise SystemExit(f"{path}: {refusal.code} {refusal.read(500)}")
        if cookies := reply.headers.get_all("set-cookie"):
            self.cookie = "; ".join(cookie.split(";")[0] for cookie in cookies)
        return json.loads(reply.read() or "null")


def signed_in(name):
    client = Client()
    client.call("account/sign_in", email=f"{name}@example.com", password="a-long-password")
    return client


def wait_for_log(pattern):
    for _ in range(300):
        if found := re.search(pattern, open("server.log").read()):
            return found
        time.sleep(0.1)
    raise SystemExit(f"the log never had {pattern}:\n{open('server.log').read()}")


def fill_one_deck():
    wait_for_log("listening")
    admin = signed_in("admin")
    admin.call("people/invite", name="Ann", email="ann@example.com", role="customer")
    Client().call("reset/set_password", code=wait_for_log(r"/reset#([\w.-]+)")[1], password="a-long-password")
    ann = signed_in("ann")

    # Each instrument ends up exactly at its heat tolerance, and the deck at its limit.
    deck = admin.call("decks/add", details={"name": "Top", "mass_limit": 1_000_000})
    for number in range(COUNT):
        figures = {"mass": 5000, "heat": 1, "heat_tolerance": COUNT - 1, "noise": number, "noise_tolerance": 1_000_000}
        ann.call("instruments/add", details={"name": f"{number:040}", "description": "x" * 300, "figures": figures})

    lander = admin.call("overview/get")
    moves = [{"instrument_id": it["id"], "to": deck} for it in lander["instruments"]]
    admin.call("proposals/propose", seen=lander, moves=moves)
    assert [it.get("deck_id") for it in ann.call("overview/get")["instruments"]] == [deck] * COUNT


settings = {"ADMIN_EMAIL": "admin@example.com", "ADMIN_PASSWORD": "a-long-password", "SMTP": "log"}
with open("server.log", "w") as log:
    server = subprocess.Popen([os.environ["PROGRAM"]], env=os.environ | settings, stdout=log, stderr=log)
    try:
        fill_one_deck()
    finally:
        server.terminate()
        server.wait()
