#!/usr/bin/env python3
"""Releases and cuts orders, renames a roll and pastes a sheet on a board of 1,000 rolls, and times each step."""
import json, sys, time

sys.dont_write_bytecode = True
import chromium

ROLLS, ORDERS, ROLL_METERS = 1000, 20, 100
NEXT_FRAME = "new Promise(done => requestAnimationFrame(() => setTimeout(done)))"


def saved_board(band_count):
    """The orders take all but a meter each of the first bands, so in one band they share rolls."""
    size = ROLLS // band_count
    bands = [{"rolls": [{"name": f"R-{band * size + at}", "length": ROLL_METERS,
                         "color": {"l": 50, "a": band % 25 * 2, "b": band // 25 * 2}}
                        for at in range(size)]} for band in range(band_count)]
    garments = min(size, ROLLS // ORDERS) * ROLL_METERS - 1
    orders = [{"id": 10 + n, "name": f"Order {n}", "garments": garments, "each": 1} for n in range(ORDERS)]
    board = {"tolerance": {"formula": "cie76", "limit": 1}, "bands": bands, "pile": []}
    earlier_names = [{"name": f"Old-{n}", "roll": f"R-{n}"} for n in range(ROLLS)]
    return {"board": board, "orders": orders, "earlier_names": earlier_names}, garments


def click(browser, label):
    browser.run(f"""[...document.querySelectorAll("button, [role=tab]")]
        .find(it => (it.ariaLabel ?? it.innerText).startsWith({json.dumps(label)})).click(); {NEXT_FRAME}""")


def fill(browser, tag, text):
    browser.run(f"""{{
        const field = document.querySelector("dialog[open] {tag}");
        field.value = {json.dumps(text)};
        field.dispatchEvent(new Event("input", {{bubbles: true}}));
    }}; {NEXT_FRAME}""")


def save_name(browser, name):
    fill(browser, "input", name)
    click(browser, "Save readings")


def timed(label, step):
    started = time.monotonic()
    step()
    print(f"  {label}: {(time.monotonic() - started) * 1000:.0f} ms")


def load(browser, address):
    browser.run("document.body?.replaceChildren()")
    browser.call("Page.navigate", url=address)
    browser.expect_text("can be cut")


def work_through(browser, address):
    for band_count in [1, 500]:
        print(f"{band_count} bands")
        project, need = saved_board(band_count)
        load(browser, address)
        browser.run(f"localStorage.setItem('shade-bands', {json.dumps(json.dumps(project))})")
        timed("load", lambda: load(browser, address))
        timed("cutting plan", lambda: click(browser, "Cutting plan"))
        for n in range(ORDERS - 1):
            click(browser, f"Release Order {n}")
        timed("last release", lambda: click(browser, f"Release Order {ORDERS - 1}"))
        timed("load, all released", lambda: load(browser, address))
        timed("refusal", lambda: click(browser, "Reopen band"))
        browser.expect_text("can't be reopened while Order")
        timed("cutting plan, all released", lambda: click(browser, "Cutting plan"))
        timed("slip", lambda: click(browser, "Download the slip for Order 1"))
        timed("cut", lambda: click(browser, "Mark Order 1 as cut"))
        click(browser, "Board")
        timed("roll's dialog", lambda: click(browser, "R-0"))
        timed("rename, held", lambda: save_name(browser, "Renamed"))
        browser.expect_text("Order 0 has a renamed roll")
        click(browser, "Paste rolls")
        old_sheet = "\n".join(f"Old-{n},{ROLL_METERS},50,0,0" for n in range(ROLLS))
        timed("old sheet", lambda: fill(browser, "textarea", old_sheet))
        browser.expect_text("Line 1: Old-0 is now called Renamed.")
        browser.expect_text("Add 0 rolls")

        saved = json.loads(browser.run("localStorage.getItem('shade-bands')"))
        meters = sum(roll["length"] for band in saved["board"]["bands"] for roll in band["rolls"])
        assert meters == ROLLS * ROLL_METERS - need, meters
        held = [sum(piece["to"] - piece["from"] for piece in order["held"]) for order in saved["orders"]]
        assert held == [need] * (ORDERS - 1), held
        assert saved["board"]["bands"][0]["rolls"][0]["name"] == "Renamed"
        assert saved["orders"][0]["held"][0] == {"roll": "Renamed", "from": 0, "to": ROLL_METERS}


chromium.drive(work_through)
