"""Piles accents on what people type, and compares pictures of the page with and without that text."""
import os
import sys

from browser import CHROMIUM, open_tab
from served import Client, eventually, invite, serve

WIDE, PHONE = 1280, 390
ORDINARY = "Việt Nam, น้ำ, Ångström 🎭"
TALL = f"ĨẪỂ Ǻ jỵ ﻹِ שָׁ {ORDINARY} Ï"  # letters that reach far in each direction
SCRIBBLE = ("a" + "\u0301" * 60) * 80
PILE = "\u0316" * 20 + "\u0301" * 20  # below and above

# Puts each match in an element of its own, and paints over the space that it may use.
# That's its lines, and half a letter's height around them. A message that Stet draws has its whole
# box. Returns how many there were.
MASK = """pattern => {
  const walker = document.createTreeWalker(document.body, NodeFilter.SHOW_TEXT);
  while (walker.nextNode()) {
    const found = walker.currentNode.data.match(pattern);
    if (!found) continue;
    const text = walker.currentNode.splitText(found.index);
    text.splitText(found[0].length);
    const holder = document.createElement("typed-text");
    text.replaceWith(holder);
    holder.append(text);
    walker.currentNode = text;
  }

  const holders = [...document.querySelectorAll("typed-text")].filter(it => it.checkVisibility());
  for (const holder of holders) {
    const own = holder.closest(".toast, .confirm h2, .form-error, #notices > *") ?? holder;
    const box = own.getBoundingClientRect();
    const slack = Math.ceil(parseFloat(getComputedStyle(holder).fontSize) * 0.55);
    const mask = document.createElement("div");
    mask.popover = "manual";
    mask.style.cssText = `all: initial; position: absolute; background: gray;
      left: ${box.left - slack}px; top: ${box.top + scrollY - slack}px;
      width: ${box.width + 2 * slack}px; height: ${box.height + 2 * slack}px`;
    document.body.append(mask);
    mask.showPopover();
  }

  return holders.length;
}"""

HIDE = """() => {
  for (const it of document.querySelectorAll("typed-text")) it.style.visibility = "hidden";
}"""

UNCLIP = """() => {
  for (const it of document.querySelectorAll("*")) {
    if (getComputedStyle(it).overflow == "clip") it.style.overflow = "visible";
  }
}"""


def faults_on(tab):
    tab.freeze()
    assert tab.run(MASK, f"{SCRIBBLE}|A{PILE}[a-z ]+{PILE}") > 0, "The screen has no piled text."
    with_texts = tab.picture()
    tab.run(HIDE)
    without = tab.picture()
    if not tab.look_alike(with_texts, without):
        yield "typed text draws outside its own space"

    tab.run(UNCLIP)
    if not tab.look_alike(tab.picture(), without):
        yield "ordinary text is cut off"


def piled(words):
    return f"A{PILE} {words}{PILE}"


def declare(member, organization_id):
    member.call("ties/declare", declaration={"organization_id": organization_id, "nature": "board", "note": piled("note")})


def stage(reader, id):
    return reader.call("threads/visit", id=id)["admitted"]["stage"]


def scribbled_thread(secretary, log_path):
    ann, bo, cy = [invite(secretary, log_path, name, f"{name}@example.com") for name in ["Ann", "Bo", "Cy"]]
    food_bank = secretary.call("organizations/add", name="Food Bank")
    meals = secretary.call("applications/open", details={"title": "Weekend meals", "applicant_id": food_bank})
    bo.call("threads/post", id=meals, text=ORDINARY)
    ann.call("threads/post", id=meals, text=SCRIBBLE)
    declare(ann, food_bank)
    entries = cy.call("threads/visit", id=meals)["admitted"]["entries"]
    assert [entry["content"]["post"] for entry in entries] == [ORDINARY, SCRIBBLE]
    return [(cy, f"/applications/{meals}", [], ".caution")]


def piled_screens(secretary, log_path):
    """Piles accents in every field, beside ordinary text. Each screen has a reader, an address, what
    to press or type there, and something to wait for."""
    tied = invite(secretary, log_path, piled("tied"), "tied@example.com")
    chair = invite(secretary, log_path, piled("chair"), "chair@example.com", "chair")
    other = invite(secretary, log_path, TALL, "other@example.com")
    applicant, partner, alias, plain = [
        secretary.call("organizations/add", name=name)
        for name in [piled("applicant"), piled("partner"), piled("alias"), TALL]
    ]
    listed = next(it for it in secretary.call("organizations/list") if it["id"] == alias)
    secretary.call("organizations/link", seen=listed, other_id=applicant)

    details = {"title": piled("title"), "applicant_id": applicant, "partner_ids": [plain], "summary": piled("summary")}
    voting, closed = [secretary.call("applications/open", details=details) for _ in range(2)]
    secretary.call("applications/open", details=details | {"title": TALL, "summary": TALL})
    edited = details | {"partner_ids": [partner]}
    chair.call("applications/update", id=voting, change={"was": details, "now": edited})
    chair.call("quorum/set_minimum", change={"was": 3, "now": 2})
    for id in [voting, closed]:
        tied.call("threads/post", id=id, text=piled("post"))
        other.call("threads/post", id=id, text=TALL)
        chair.call("votes/call", id=id, amount=100, wait_days=7 if id == voting else 0)
        for voter in [tied, other]:
            voter.call("votes/cast", seen=stage(voter, id)["voting"]["motion"], choice="yes")
    chair.call("outcomes/end_vote", seen=stage(chair, closed))
    declare(tied, alias)
    tie = tied.call("ties/mine")[0]
    ended = {"ended": tie["declared_at"][:10]}
    chair.call("ties/correct", id=tie["id"], change={"was": "current", "now": ended}, reason=piled("reason"))

    edit, change = f"/applications/{voting}/edit", f"Change {piled('applicant')}"
    return [
        (chair, "/", [], ".card"),
        (chair, f"/applications/{voting}", ["End the vote", "End it"], "#notices > *"),
        (chair, f"/applications/{closed}", [], ".minute"),
        (chair, edit, [f"Remove: {piled('partner')}", "Partners", [piled("new partner")]], ".card + div"),
        (chair, "/register", [], ".history"),
        (chair, "/organizations", ["New organization", [piled("alias")], "Add"], ".form-error"),
        (chair, "/organizations", [change], "[role=menu]"),
        (chair, "/organizations", [change, "Rename"], "dialog"),
        (chair, "/organizations", [change, "Separate"], "dialog"),
        (chair, "/organizations", [change, "Same as", "other_id", ["partner"]], "[role=option]"),
        (secretary, "/people", [], "td"),
        (secretary, "/people", [f"Change {piled('tied')}", "Rename"], "dialog"),
        (tied, "/", [], ".hallway li"),
        (tied, f"/applications/{voting}", [], ".closed-door"),
        (tied, "/ties", ["Update"], "dialog"),
        (tied, "/ties", ["Declare a tie", "Organization", ["alias"], piled("alias"), "Declare"], ".toast"),
    ]


def check(port, log_path):
    secretary = eventually(lambda: Client(port, "secretary@example.com"))
    screens = scribbled_thread(secretary, log_path) + piled_screens(secretary, log_path)
    faults = []
    with open_tab() as tab:
        for reader, path, steps, awaited in screens:
            for width in [WIDE, PHONE]:
                tab.visit(reader, path, width)
                for step in steps:
                    tab.type(*step) if isinstance(step, list) else tab.click(step)
                tab.wait_for(awaited)
                faults += [f"At {path} with {awaited}, {width} wide, {fault}." for fault in faults_on(tab)]

    if faults:
        sys.exit("\n".join(faults))


if CHROMIUM:
    serve(check)
else:
    with open(os.environ["SKIP_FILE"], "w") as reason:
        reason.write("Chromium isn't installed.")
