#!/usr/bin/env python3
# A thread that's too large to open stops nobody from downloading a sheet with its reason.
import pathlib, shutil, timeit
from concurrent.futures import ThreadPoolExecutor
from served import Client, invited, question, raise_concern, running_server, sheet_rows, signed_in, with_mailed_password


def flood(customer, instrument_id):
    with ThreadPoolExecutor(4) as pool:
        list(pool.map(lambda _: customer.call("messages/send", id=instrument_id, text="🌒" * 2000), range(18_000)))


# The Answer and Reason in each row of the first deck's sheet.
def endings(client):
    return [",".join(row[11:]) for row in sheet_rows(client, client.call("overview/get")["decks"][0])]


def expect_reason(reason):
    for name, shown in [("admin", reason), ("bo", reason), ("ann", "")]:
        assert endings(signed_in(name)) == ["Not answered,", f"Has a concern,{shown}", "Not answered,"], name


with running_server():
    admin = signed_in("admin")
    top = admin.call("decks/add", details={"name": "Top", "mass_limit": 40})
    figures = {"mass": 5, "heat": 0, "heat_tolerance": 0, "noise": 0, "noise_tolerance": 0}
    camera, mirror, drill = [
        invited(admin, customer).call("instruments/add", details={"name": name, "description": "", "figures": figures})
        for customer, name in [("ann", "Camera"), ("bo", "Mirror"), ("cy", "Drill")]
    ]
    moves = [{"instrument_id": it, "to": top} for it in [camera, mirror, drill]]
    admin.call("proposals/propose", seen=admin.call("overview/get"), moves=moves)
    bo = signed_in("bo")
    raise_concern(bo, mirror, "Too dusty.")
    flood(bo, mirror)
    expect_reason("Too dusty.")

with running_server():
    expect_reason("Too dusty.")
    bo.call("answers/accept", seen=question(bo, mirror))
    raise_concern(bo, mirror, "Still dusty.")
    expect_reason("Still dusty.")
    bo.call("instruments/withdraw", seen=bo.call("overview/get")["instruments"][1])
    assert endings(admin) == ["Not answered,"] * 2


# The best of many tries, so that a busy machine makes little difference.
def seconds_for_sheet(client):
    deck = client.call("overview/get")["decks"][0]
    return min(timeit.repeat(lambda: sheet_rows(client, deck), number=1, repeat=50))


def returned(name):
    Client().call("reset/send_link", email=f"{name}@example.com")
    return with_mailed_password(name)


# An earlier release's reason is found by way of the history, which can be long too. Neither slows
# the sheet, so no length will stop it. src/data_before_terms.tests says what's in this store.
shutil.rmtree("data")
shutil.copytree(pathlib.Path(__file__).parent / "data_before_terms", "data")
with running_server():
    admin, bo = returned("admin"), returned("bo")
    before = seconds_for_sheet(admin)
    mirror, rover = bo.call("overview/get")["instruments"][1:]
    details = {key: mirror[key] for key in ["name", "description", "figures", "needs", "apart_from"]}
    listing = details | {"apart_from": [rover["id"]]}
    for was, now in [(details, listing), (listing, details)] * 2_000:
        bo.call("instruments/update", id=mirror["id"], change={"was": was, "now": now})
        bo.call("messages/send", id=mirror["id"], text="🌒" * 2000)
    assert endings(admin) == ["Accepted,", "Earlier concern,Too dusty."]
    after = seconds_for_sheet(admin)
    assert after < 4 * before, f"the sheet went from {before:.4f} s to {after:.4f} s"
