# Starts the built server and calls it, for the scripts beside this file.
import contextlib, csv, io, json, os, re, subprocess, time, urllib.error, urllib.request


@contextlib.contextmanager
def running_server():
    settings = {"ADMIN_EMAIL": "admin@example.com", "ADMIN_PASSWORD": "a-long-password", "SMTP": "log"}
    with open("server.log", "w") as log:
        server = subprocess.Popen([os.environ["PROGRAM"]], env=os.environ | settings, stdout=log, stderr=log)
        try:
            wait_for_log("listening")
            yield
        finally:
            server.terminate()
            server.wait()


class Client:
    def __init__(self):
        self.cookie = ""

    def call(self, path, **arguments):
        body = json.dumps(arguments).encode()
        headers = {"content-type": "application/json", "origin": os.environ["URL"], "cookie": self.cookie}
        request = urllib.request.Request(f"{os.environ['URL']}/_calls/{path}", body, headers)
        try:
            reply = urllib.request.urlopen(request, timeout=30)
        except urllib.error.HTTPError as refusal:
            raise SystemExit(f"{path}: {refusal.code} {refusal.read(500)}")
        if cookies := reply.headers.get_all("set-cookie"):
            self.cookie = "; ".join(cookie.split(";")[0] for cookie in cookies)
        return json.loads(reply.read() or "null")


def signed_in(name):
    client = Client()
    client.call("account/sign_in", email=f"{name}@example.com", password="a-long-password")
    return client


def wait_for_log(pattern):
    for _ in range(300):
        if found := re.search(pattern, open("server.log").read()):
            return found
        time.sleep(0.1)
    raise SystemExit(f"the log never had {pattern}:\n{open('server.log').read()}")


def invited(admin, name):
    admin.call("people/invite", name=name, email=f"{name}@example.com", role="customer")
    return with_mailed_password(name)


def with_mailed_password(name):
    code = wait_for_log(rf'(?s)to "{name}@example.com".*?/reset#([\w.-]+)')[1]
    Client().call("reset/set_password", code=code, password="a-long-password")
    return signed_in(name)


# What this customer's screen would be asking about an instrument that's on a deck.
def question(customer, instrument_id):
    lander = customer.call("overview/get")
    (it,) = [it for it in lander["instruments"] if it["id"] == instrument_id]
    (deck,) = [deck for deck in lander["decks"] if deck["id"] == it["deck_id"]]
    return {"instrument_id": instrument_id, "deck_id": deck["id"], "round": deck["round"], "answer": it.get("answer")}


def raise_concern(customer, instrument_id, reason):
    customer.call("answers/raise_concern", seen=question(customer, instrument_id), reason=reason)


def sheet_rows(client, deck):
    text = client.call("sheets/of_deck", id=deck["id"])["text"]
    return list(csv.reader(io.StringIO(text, newline="")))[1:]
