"""Gives the built server 5,000 models and 200 deadlines, and compares its call list with a plain sort."""
import datetime, itertools, json, os, pathlib, random, re, socket, subprocess, sys, tempfile, time
import urllib.request

with socket.socket() as probe:
    probe.bind(("127.0.0.1", 0))
    PORT = probe.getsockname()[1]
SITE = f"http://127.0.0.1:{PORT}"
PASSWORD = "a-long-password"
browser = urllib.request.build_opener(
    urllib.request.ProxyHandler({}), urllib.request.HTTPCookieProcessor()
)


def call(route, **arguments):
    headers = {"content-type": "application/json", "origin": SITE}
    request = urllib.request.Request(f"{SITE}/_calls/{route}", json.dumps(arguments).encode(), headers)
    return json.load(browser.open(request, timeout=60))


def wait_for(find):
    for _ in range(300):
        if found := find():
            return found
        time.sleep(0.1)
    sys.exit("The server took too long.")


def is_listening():
    with socket.socket() as client:
        return client.connect_ex(("127.0.0.1", PORT)) == 0


def become(role, log):
    email, read = f"{role}@example.com", len(log.read_text())
    call("account/sign_in", email="admin@example.com", password=PASSWORD)
    call("people/invite", name=role, email=email, role=role)
    link = wait_for(lambda: re.search(r"/reset#([\w.-]+)", log.read_text()[read:]))
    call("reset/set_password", code=link[1], password=PASSWORD)
    call("account/sign_in", email=email, password=PASSWORD)


def check_call_list():
    chance = random.Random(1)
    days = chance.sample(range(9000), 5000)
    models = [(day, f"M-{i}", chance.randint(100, 1200)) for i, day in enumerate(days)]
    rows = ["Number,Ship,Owner,Length,Last tested"]
    for day, number, centimetres in models:
        tested = datetime.date(1995, 1, 1) + datetime.timedelta(day)
        rows.append(f"{number},Ship,Owner {day % 400},{centimetres / 100:.2f},{tested}")
    assert call("importing/paste", text="\n".join(rows)) == 5000
    work = [(f"{2100 + i}-01-01", chance.randint(1, 20_000)) for i in range(200)]
    for due, centimetres in chance.sample(work, len(work)):
        call("space/add", entered={"title": f"Hall {due}", "length": centimetres / 100, "due": due})

    expected, covered = {}, 0
    shortages = list(zip([due for due, _ in work], itertools.accumulate(it for _, it in work)))
    for _, number, centimetres in sorted(models):
        if due := next((due for due, shortage in shortages if shortage > covered), None):
            expected[number] = due
        covered += centimetres

    start = time.monotonic()
    owners = call("call_list/current")["to_ask"]
    print(f"The call list took {time.monotonic() - start:.3f} s.")
    assert {it["number"]: it["leave_by"] for owner in owners for it in owner["models"]} == expected


def check_moving_in():
    """The rules count every model when work moves in."""
    before = call("space/overview")
    work = before["needs"][-1]["need"]
    start = time.monotonic()
    assert call("space/warning", id=work["id"]) is None  # Nothing is free, so it takes nothing.
    call("space/move_in", seen=work)
    print(f"Moving in took {time.monotonic() - start:.3f} s.")
    rest = round(before["balance"]["needed"] - work["form"]["length"], 2)
    expected = dict(needed=rest, freed=0, promised=0, too_late=0, missing=rest)
    assert call("space/overview")["balance"] == expected


def check_undoing():
    """The rules go back through every undo to find who recorded the permission."""
    model = call("call_list/current")["to_ask"][0]["models"][0]
    before = call("space/overview")["balance"]
    for revision in [1, *range(2, 402, 2)]:
        seen = {"id": model["id"], "revision": revision}
        answer = {"decision": "scrap", "given_by": f"Mr {revision}"}
        call("answers/record", seen=seen, owner_name=model["owner"], answer=answer)
        start = time.monotonic()
        if revision > 1:
            call("undo/apply", seen=seen | {"revision": revision + 1})
    print(f"The last undo took {time.monotonic() - start:.3f} s.")
    assert '"Mr 1"' in json.dumps(call("models/one", id=model["id"])["model"]["status"])
    assert call("space/overview")["balance"]["promised"] == before["promised"] + model["length"]


def check_correcting_a_return():
    """A returned hull that's made longer counts every model, to find what's free."""
    model = call("call_list/current")["to_ask"][0]["models"][0]
    seen, by = {"id": model["id"], "revision": 1}, str(datetime.date.today() + datetime.timedelta(2))
    answer = {"decision": {"collect": by}, "given_by": "Mr Smit"}
    call("answers/record", seen=seen, owner_name=model["owner"], answer=answer)
    call("account/sign_in", email="chief@example.com", password=PASSWORD)
    call("workshop/mark", seen=seen | {"revision": 2}, done="collected")
    form = call("models/one", id=model["id"])["form"]
    mistyped = form | {"length": 0.5}
    collection = call("models/last_collected", number=form["number"])
    back = call("models/bring_back", entered=mistyped, seen=collection)
    start = time.monotonic()
    call("models/correct", id=back, change={"was": mistyped, "now": form})
    print(f"Correcting a return took {time.monotonic() - start:.3f} s.")
    assert call("space/overview")["balance"]["freed"] == 0


with tempfile.TemporaryDirectory() as folder:
    log = pathlib.Path(folder, "log")
    settings = dict(
        PORT=str(PORT), DATA=f"{folder}/data", SMTP="log",
        ADMIN_EMAIL="admin@example.com", ADMIN_PASSWORD=PASSWORD,
    )
    server = subprocess.Popen(
        [sys.argv[1]], env=os.environ | settings, stdout=log.open("w"), stderr=subprocess.STDOUT
    )
    try:
        wait_for(is_listening)
        become("chief", log)
        check_call_list()
        check_moving_in()
        become("manager", log)
        check_undoing()
        check_correcting_a_return()
    finally:
        server.terminate()
        server.wait()
