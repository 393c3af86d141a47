"""Twelve members with eight ties each, and 600 applications, which are voted on and then closed."""
import json
import time

from served import Client, eventually, invite, serve

MEMBERS, ORGANIZATIONS, APPLICATIONS, POSTS = 12, 300, 600, 1000


def stages(reader):
    for card in reader.call("board/list")["cards"]:
        yield card["id"], reader.call("threads/visit", id=card["id"])["admitted"]["stage"]


def timed_record(reader, id):
    started = time.time()
    record = reader.call("track_record/for_thread", id=id)
    print(f"A list of {len(record['lines'])} from one applicant took {time.time() - started:.3f} s.")
    return record


def check(port, log_path):
    secretary = eventually(lambda: Client(port, "secretary@example.com"))
    ids = [secretary.call("organizations/add", name=f"Group {n}") for n in range(ORGANIZATIONS)]
    members = [invite(secretary, log_path, f"Member {n}", f"member{n}@example.com") for n in range(MEMBERS)]
    for n in range(MEMBERS * 8):
        members[n // 8].call("ties/declare", declaration={"organization_id": ids[n], "nature": "board"})

    for n in range(APPLICATIONS):
        applicant, partner = ids[n % ORGANIZATIONS], ids[(n + 1) % ORGANIZATIONS]
        details = {"title": f"Request {n}", "applicant_id": applicant, "partner_ids": [partner]}
        newest = secretary.call("applications/open", details=details)
    for _ in range(POSTS):
        members[1].call("threads/post", id=newest, text="x" * 5000)

    started = time.time()
    board = members[2].call("board/list")
    print(f"The board took {time.time() - started:.3f} s.")

    # Eight neighboring organizations are on nine applications in each round of 300.
    assert len(board["stepped_out"]) == 18 and len(board["cards"]) == APPLICATIONS - 18
    assert json.dumps(members[2].call("threads/visit", id=newest)).count("x" * 5000) == POSTS
    assert "xxx" not in json.dumps(members[0].call("threads/visit", id=newest))

    for card in secretary.call("board/list")["cards"]:
        secretary.call("votes/call", id=card["id"], amount=1000, wait_days=0)

    # Five members vote, to keep this quick. Member 0's yes decides wherever all five count.
    motions = {id: stage["voting"]["motion"] for id, stage in stages(secretary)}
    for member, choice in zip(members, ["yes", "yes", "yes", "no", "no"]):
        for card in member.call("board/list")["cards"]:
            member.call("votes/cast", seen=motions[card["id"]], choice=choice)

    started = time.time()
    board = members[2].call("board/list")
    print(f"With a vote under way in all of them, it took {time.time() - started:.3f} s.")
    assert all(card["vote"] == {"amount": 1000, "awaits_me": False} for card in board["cards"])

    for _, stage in stages(secretary):
        secretary.call("outcomes/end_vote", seen=stage)
    members[0].call("ties/declare", declaration={"organization_id": ids[200], "nature": "board"})

    started = time.time()
    board = members[2].call("board/list")
    print(f"With all of them closed, it took {time.time() - started:.3f} s.")

    # The late tie's organization is on two applications in each round.
    tied = [card["status"]["closed"][1]["tied"] for card in board["cards"]]
    assert [names for names in tied if names] == [["Member 0"]] * 4
    recounts = [(it.get("award"), it["status"]["closed"][1].get("recount")) for it in board["cards"]]
    drawn = {"tally": {"yes": 2, "no": 2, "abstain": 0}, "doubt": "other_outcome"}
    assert [pair for pair in recounts if pair[1]] == [(1000, drawn)] * 4

    # Each organization has applied twice, until they're all linked into one.
    doubted = next(card["id"] for card in board["cards"] if card["title"] == "Request 500")
    record = timed_record(members[2], doubted)
    assert [(line["title"], line["is_in_doubt"]) for line in record["lines"]] == [("Request 200", True)]
    assert int(record["total"]) == 1000
    for organization in secretary.call("organizations/list"):
        if organization["id"] != ids[0]:
            secretary.call("organizations/link", seen=organization, other_id=ids[0])

    started = time.time()
    register = secretary.call("ties/register")
    print(f"A register of {len(register)} ties to one organization took {time.time() - started:.3f} s.")
    assert [len(tie["all_names"]) for tie in register] == [ORGANIZATIONS] * (MEMBERS * 8 + 1)

    record = timed_record(secretary, newest)
    assert [line["title"] for line in record["lines"]] == [f"Request {n}" for n in range(598, -1, -1)]
    assert int(record["total"]) == sum(line.get("award") or 0 for line in record["lines"]) > 0


serve(check)
