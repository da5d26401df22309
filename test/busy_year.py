#!/usr/bin/env python3
"""Runs the built server at its largest sizes. Batches of 1,000 puzzles go to 40 papers, which each
order a whole year, and four threads confirm those runs at once. The most used puzzle is then replaced
in every paper, and one paper has its whole year replaced. Then every paper leaves its regions, and
one is put down as moving into all of Japan. Every date is dropped, and a new paper has a puzzle
chosen for each date of a year. At the end, another gets a year's puzzles while moving into Japan."""
import collections
import datetime
import itertools
import json
import os
import subprocess
import time
import urllib.error
import urllib.request
import uuid
from concurrent.futures import ThreadPoolExecutor

DIFFICULTIES = ["easy", "medium", "hard"]
ADMIN = {"email": "admin@example.com", "password": "a-long-test-password"}
URL = os.environ["URL"]
headers = {"content-type": "application/json", "origin": URL}


def post(name, arguments):
    keyed = {**headers, "idempotency-key": str(uuid.uuid4())}
    request = urllib.request.Request(f"{URL}/_calls/{name}", json.dumps(arguments).encode(), keyed)
    return urllib.request.urlopen(request, timeout=60)


def call(name, /, **arguments):
    return json.load(post(name, arguments))


def sign_in():
    for _ in range(300):
        try:
            urllib.request.urlopen(f"{URL}/healthz")
            break
        except OSError:
            time.sleep(0.1)
    cookies = post("account/sign_in", ADMIN).headers.get_all("set-cookie")
    headers["cookie"] = "; ".join(cookie.split(";")[0] for cookie in cookies)


def order_a_year_each():
    """Returns each paper's regions, by its id."""
    kind = call("kinds/add", details={"name": "Sudoku", "reserve": 10})
    for batch in range(9):
        numbers = f"{batch * 1000 + 1}-{batch * 1000 + 1000}"
        labels = {"kind_id": kind, "difficulty": DIFFICULTIES[batch % 3]}
        call("catalog/add", numbers=numbers, labels=labels)

    days = [datetime.date.today() + datetime.timedelta(days=7 + i) for i in range(366)]
    slots = [{"date": str(day), "difficulty": DIFFICULTIES[i % 3]} for i, day in enumerate(days)]
    regions, papers = call("regions/list"), {}
    for i in range(40):
        paper = call("papers/add", details={"name": f"Paper {i}", "regions": regions[i : i + 3]})
        call("orders/place", paper_id=paper, request={"kind_id": kind, "slots": slots})
        papers[paper] = set(regions[i : i + 3])
    return papers


def confirm(paper):
    # A proposal only changes when one of the 39 other runs is confirmed.
    for _ in range(40):
        plan = call("proposals/propose", paper_id=paper, number=1, passed_over=[])["plan"]
        try:
            return call("proposals/confirm", seen=plan)
        except urllib.error.HTTPError as refusal:
            reason = refusal.read().decode()
            assert "The proposal has changed" in reason, reason
    raise AssertionError("a run was never confirmed")


def numbers_of(paper):
    return {day["puzzle"] for day in call("runs/sheet", paper_id=paper, number=1)["days"]} - {None}


def check(papers):
    """Returns each paper's puzzles, by its id."""
    puzzles = {}
    for paper in papers:
        puzzles[paper] = numbers_of(paper)
        assert len(puzzles[paper]) == 366
    for one, other in itertools.combinations(papers, 2):
        assert not (papers[one] & papers[other] and puzzles[one] & puzzles[other])

    fresh = sum(level["fresh"] for level in call("stock/outlook")[0]["levels"])
    assert fresh == 9000 - len(set.union(*puzzles.values()))
    assert call("desk/queue") == []
    return puzzles


def replace(scope):
    """Returns the swaps that were saved."""
    plan = call("replacements/propose", scope=scope, passed_over=[])["plan"]
    call("replacements/confirm", seen=plan)
    return plan["swaps"]


def dates_of(paper):
    return [day["date"] for day in call("runs/sheet", paper_id=paper, number=1)["days"]]


def check_replacing(papers, puzzles):
    """Adds the new puzzles to `puzzles`, which keeps those that are withdrawn."""
    counts = collections.Counter(number for had in puzzles.values() for number in had)
    [(faulty, paper_count)] = counts.most_common(1)
    call("catalog/set_retired", number=faulty, is_retired=True)
    swaps = replace({"retired": faulty})
    assert len(swaps) == paper_count == len(call("notices/unseen"))

    last = list(papers)[-1]
    swaps += replace({"picked": [last, 1, dates_of(last)]})
    assert len(swaps) == paper_count + 366
    for swap in swaps:
        paper, number = swap["target"]["paper_id"], swap["new_puzzle"]
        assert not any(papers[paper] & papers[it] and number in puzzles[it] for it in papers)
        puzzles[paper].add(number)
    assert sum(line["count"] for line in call("notices/unseen")) == len(swaps)


def check_dropping(papers):
    for paper in papers:
        call("drops/drop", paper_id=paper, number=1, dates=dates_of(paper))
        notices = call("notices/list", paper_id=paper)
        assert sum(notice["outcome"] == "dropped" for notice in notices) == 366
        call("notices/tick_off", paper_id=paper, seen=notices)
    assert call("notices/unseen") == [] and call("dates_to_check/list") == []
    assert all(run["unfilled_count"] == 0 for run in call("runs/list"))


def set_regions(paper, regions, moving_into):
    was = call("papers/profile", id=paper)["details"]
    now = {**was, "regions": regions, "moving_into": moving_into}
    call("papers/update", id=paper, change={"was": was, "now": now})


def order_like(like, details, difficulty=None):
    """Adds a paper, which orders the same kind and dates as `like` did. Each date has the same
    difficulty too, unless one is given. Returns the new paper's id."""
    sheet = call("runs/sheet", paper_id=like, number=1)
    slots = [{"date": day["date"], "difficulty": difficulty or day["difficulty"]} for day in sheet["days"]]
    paper = call("papers/add", details=details)
    call("orders/place", paper_id=paper, request={"kind_id": sheet["kind_id"], "slots": slots})
    return paper


def check_after_leaving(papers, puzzles):
    current = {paper: numbers_of(paper) for paper in papers}
    japan = call("regions/list")
    for i, paper in enumerate(papers):
        call("regions/add", name=f"Abroad {i}")
        set_regions(paper, [f"Abroad {i}"], [])
    assert call("dates_to_check/list") == []

    mover, *others = papers
    set_regions(mover, ["Abroad 0"], japan)
    counts = {paper: len(current[paper] & puzzles[mover]) for paper in others}
    counts[mover] = len(current[mover] & set().union(*(puzzles[paper] for paper in others)))
    listed = {run["paper_id"]: run["date_count"] for run in call("dates_to_check/list")}
    assert listed and listed == {paper: count for paper, count in counts.items() if count > 0}
    assert len(call("dates_to_check/on_run", paper_id=mover, number=1)) == counts[mover]

    # No paper is in Japan now, but every puzzle that has gone out has been there.
    national = order_like(mover, {"name": "Nation", "regions": japan})
    proposal = call("proposals/propose", paper_id=national, number=1, passed_over=[])
    assert proposal["reuses"] == [] and all(pick["puzzle"] for pick in proposal["plan"]["picks"])


def check_choosing(like):
    """Chooses the longest numbers there are, for a run with the same dates as this paper's."""
    kind = call("runs/sheet", paper_id=like, number=1)["kind_id"]
    call("catalog/add", numbers="9999000-9999999", labels={"kind_id": kind, "difficulty": "easy"})
    paper = order_like(like, {"name": "Chooser", "regions": ["Abroad 1"]}, difficulty="easy")
    run, choices = {"paper_id": paper, "number": 1}, {}
    for i, date in enumerate(dates_of(paper)):
        call("choices/vet", **run, choices=choices, date=date, puzzle=9999999 - i)
        choices[date] = 9999999 - i

    # A reload asks for the address that has them all, and every date may be picked too.
    chosen = ".".join(f"{date}_{puzzle}" for date, puzzle in choices.items())
    picked = "".join(f"&picked={date}" for date in choices)
    address = f"{URL}/runs/{paper}/1?chosen={chosen}{picked}"
    urllib.request.urlopen(urllib.request.Request(address, headers={"accept": "text/html", "referer": address}))

    plan = call("proposals/propose", **run, passed_over=[], choices=choices)["plan"]
    call("proposals/confirm", seen=plan)
    assert {day["date"]: day["puzzle"] for day in call("runs/sheet", **run)["days"]} == choices


def check_moving(like):
    """A paper gets a year's puzzles, and their replacements, while it's moving into all of Japan."""
    japan = call("regions/list")[:47]
    mover = order_like(like, {"name": "Mover", "regions": ["Abroad 2"], "moving_into": japan})
    confirm(mover)
    had = numbers_of(mover)
    replace({"picked": [mover, 1, dates_of(mover)]})
    had |= numbers_of(mover)
    set_regions(mover, ["Abroad 2"], [])

    local = order_like(like, {"name": "Local", "regions": japan[-1:]})
    confirm(local)
    assert len(had) == 2 * 366 and len(numbers_of(local) - had) == 366


settings = {"ADMIN_EMAIL": ADMIN["email"], "ADMIN_PASSWORD": ADMIN["password"]}
server = subprocess.Popen([os.environ["PROGRAM"]], env={**os.environ, **settings})
try:
    sign_in()
    all_papers = order_a_year_each()
    assert [run["fillable_count"] for run in call("desk/queue")] == [366] * 40
    assert all(level["shortfall"] == 0 for level in call("stock/outlook")[0]["levels"])
    with ThreadPoolExecutor(4) as threads:
        list(threads.map(confirm, all_papers))
    all_puzzles = check(all_papers)
    check_replacing(all_papers, all_puzzles)
    check_after_leaving(all_papers, all_puzzles)
    check_dropping(all_papers)
    check_choosing(next(iter(all_papers)))
    check_moving(next(iter(all_papers)))
finally:
    server.terminate()
    server.wait()
