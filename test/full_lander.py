#!/usr/bin/env python3
# Loads the built server with far more than a lander carries: 200 instruments with the longest
# texts, proposed for one deck in one call, and a thread of 2,000 of the longest messages. Then
# they're split between two decks, each listing all those on the other. On the way, the deck's sheet
# is downloaded, with the longest reason in every row.
import timeit
from served import invited, raise_concern, running_server, sheet_rows, signed_in

COUNT = 200
HOME_QUERIES = ["overview/get", "overview/of_disabled_customers", "history/recent", "messages/latest"]


# The best of many tries, so that a busy machine makes little difference.
def seconds_for(client, path):
    return min(timeit.repeat(lambda: client.call(path), number=1, repeat=50))


# A long thread slows no query that doesn't show it, whoever asks.
def write_long_thread(admin, ann, bo):
    figures = {"mass": 1, "heat": 0, "heat_tolerance": 0, "noise": 0, "noise_tolerance": 0}
    drill = ann.call("instruments/add", details={"name": "Drill", "description": "", "figures": figures})
    ann.call("messages/send", id=drill, text="🌒" * 2000)
    people = {"admin": admin, "ann": ann, "bo": bo}
    queries = [(name, path) for name in people for path in HOME_QUERIES]
    before = {(name, path): seconds_for(people[name], path) for name, path in queries}
    for _ in range(1999):
        ann.call("messages/send", id=drill, text="🌒" * 2000)
    for name, path in queries:
        was, now = before[name, path], seconds_for(people[name], path)
        assert now < 4 * was, f"{name}'s {path} went from {was:.4f} s to {now:.4f} s"
    ann.call("instruments/withdraw", seen=ann.call("overview/get")["instruments"][0])


def fill_one_deck(admin, ann):
    # Each instrument ends up exactly at its heat tolerance, and the deck at its limit.
    deck = admin.call("decks/add", details={"name": "Top", "mass_limit": 1_000_000})
    for number in range(COUNT):
        figures = {"mass": 5000, "heat": 1, "heat_tolerance": COUNT - 1, "noise": number, "noise_tolerance": 1_000_000}
        ann.call("instruments/add", details={"name": f"{number:040}", "description": "x" * 300, "figures": figures})

    lander = admin.call("overview/get")
    moves = [{"instrument_id": it["id"], "to": deck} for it in lander["instruments"]]
    admin.call("proposals/propose", seen=lander, moves=moves)
    assert [it.get("deck_id") for it in ann.call("overview/get")["instruments"]] == [deck] * COUNT


def download_full_sheet(admin, ann, bo):
    lander = ann.call("overview/get")
    deck, reason = lander["decks"][0], '🌒", \né' * 333 + "!!"
    for it in lander["instruments"]:
        raise_concern(ann, it["id"], reason)
    noise = sum(range(COUNT))
    for client, shown in [(admin, reason), (ann, reason), (bo, "")]:
        expected = [
            ["Top", 1_000_000, f"{n:040}", "ann", 5000, 1, COUNT - 1, COUNT - 1, n, noise - n, 1_000_000, "Has a concern", shown]
            for n in range(COUNT)
        ]
        assert sheet_rows(client, deck) == [[str(cell) for cell in row] for row in expected]


def edit(customer, instrument, **changes):
    was = {key: instrument[key] for key in ["name", "description", "figures", "needs", "apart_from"]}
    customer.call("instruments/update", id=instrument["id"], change={"was": was, "now": was | changes})


def split_by_lists(admin, ann):
    every_feature = dict.fromkeys(["sky_view", "earth_view", "ground_access", "shade"], True)
    top = admin.call("overview/get")["decks"][0]
    was = {key: top[key] for key in ["name", "mass_limit", "features"]}
    admin.call("decks/update", id=top["id"], change={"was": was, "now": was | {"features": every_feature}})
    side = admin.call("decks/add", details={"name": "Side", "mass_limit": 1_000_000, "features": every_feature})

    # The first half list their neighbors, and so come off. The rest can then stay.
    instruments = ann.call("overview/get")["instruments"]
    first, rest = instruments[: COUNT // 2], instruments[COUNT // 2 :]
    for half, others in [(first, rest), (rest, first)]:
        for it in half:
            edit(ann, it, needs=every_feature, apart_from=[other["id"] for other in others])
    lander = admin.call("overview/get")
    assert [it.get("deck_id") for it in lander["instruments"]] == [None] * len(first) + [top["id"]] * len(rest)

    moves = [{"instrument_id": it["id"], "to": to} for half, to in [(first, top["id"]), (rest, side)] for it in half]
    admin.call("proposals/propose", seen=lander, moves=moves)
    ann.call("instruments/withdraw", seen=ann.call("overview/get")["instruments"][0])
    lengths = [len(it["apart_from"]) for it in ann.call("overview/get")["instruments"]]
    assert lengths == [len(rest)] * (len(first) - 1) + [len(first) - 1] * len(rest)


with running_server():
    admin = signed_in("admin")
    ann, bo = invited(admin, "ann"), invited(admin, "bo")
    write_long_thread(admin, ann, bo)
    fill_one_deck(admin, ann)
    download_full_sheet(admin, ann, bo)
    split_by_lists(admin, ann)
