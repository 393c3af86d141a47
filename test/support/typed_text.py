"""Piles accents on what people type, and compares pictures of the page with and without that text."""
import os
import sys

from browser import CHROMIUM, open_tab
from served import Client, eventually, invite, serve

WIDE, PHONE = 1280, 390
ORDINARY = "Việt Nam, น้ำ, Ångström 🎭"
SCRIBBLE = ("a" + "\u0301" * 60) * 80

# Puts each of these texts in an element of its own, and paints over the space that it may use.
# That's its lines, and half a letter's height around them. Returns how many there were.
MASK = """texts => {
  const pattern = new RegExp(texts.join("|"));
  const walker = document.createTreeWalker(document.body, NodeFilter.SHOW_TEXT);
  while (walker.nextNode()) {
    const found = walker.currentNode.data.match(pattern);
    if (!found) continue;
    const text = walker.currentNode.splitText(found.index);
    text.splitText(found[0].length);
    const holder = document.createElement("typed-text");
    text.replaceWith(holder);
    holder.append(text);
    walker.currentNode = text;
  }

  const holders = [...document.querySelectorAll("typed-text")].filter(it => it.checkVisibility());
  for (const holder of holders) {
    const box = holder.getBoundingClientRect();
    const slack = Math.ceil(parseFloat(getComputedStyle(holder).fontSize) * 0.55);
    const mask = document.createElement("div");
    mask.popover = "manual";
    mask.style.cssText = `all: initial; position: absolute; background: gray;
      left: ${box.left - slack}px; top: ${box.top + scrollY - slack}px;
      width: ${box.width + 2 * slack}px; height: ${box.height + 2 * slack}px`;
    document.body.append(mask);
    mask.showPopover();
  }

  return holders.length;
}"""

HIDE = """() => {
  for (const it of document.querySelectorAll("typed-text")) it.style.visibility = "hidden";
}"""

UNCLIP = """() => {
  for (const it of document.querySelectorAll("*")) {
    if (getComputedStyle(it).overflow == "clip") it.style.overflow = "visible";
  }
}"""


def faults_on(tab, texts):
    tab.freeze()
    assert tab.run(MASK, texts) > 0, "The screen has none of the texts."
    with_texts = tab.picture()
    tab.run(HIDE)
    without = tab.picture()
    if with_texts != without:
        yield "typed text draws outside its own space"

    tab.run(UNCLIP)
    if tab.picture() != without:
        yield "ordinary text is cut off"


def check(port, log_path):
    secretary = eventually(lambda: Client(port, "secretary@example.com"))
    ann, bo, cy = [invite(secretary, log_path, name, f"{name}@example.com") for name in ["Ann", "Bo", "Cy"]]
    food_bank = secretary.call("organizations/add", name="Food Bank")
    meals = secretary.call("applications/open", details={"title": "Weekend meals", "applicant_id": food_bank})
    bo.call("threads/post", id=meals, text=ORDINARY)
    ann.call("threads/post", id=meals, text=SCRIBBLE)
    ann.call("ties/declare", declaration={"organization_id": food_bank, "nature": "board"})
    entries = cy.call("threads/visit", id=meals)["admitted"]["entries"]
    assert [entry["content"]["post"] for entry in entries] == [ORDINARY, SCRIBBLE]

    faults = []
    with open_tab() as tab:
        for width in [WIDE, PHONE]:
            tab.visit(cy, f"/applications/{meals}", width)
            tab.wait_for(".caution")
            faults += [f"A post, {width} wide: {fault}." for fault in faults_on(tab, [SCRIBBLE])]

    if faults:
        sys.exit("\n".join(faults))


if CHROMIUM:
    serve(check)
else:
    with open(os.environ["SKIP_FILE"], "w") as reason:
        reason.write("Chromium isn't installed.")
