#!/usr/bin/env python3
"""Pastes cells as Excel copies them: as text, with a picture of them beside it.

A page test can't put a picture on the clipboard, so this drives Chromium over the built site.
"""
import sys

sys.dont_write_bytecode = True
import chromium

COPY_CELLS = r"""(async () => {
  const canvas = document.createElement("canvas")
  const picture = await new Promise(done => canvas.toBlob(done))
  const text = new Blob(["p\t12.5\t40\t1\t-2\nq\t30\t41\t1\t-2\n"], { type: "text/plain" })
  await navigator.clipboard.write([new ClipboardItem({ "text/plain": text, "image/png": picture })])
})()"""


def paste_cells(browser, address, opens_dialog_first):
    browser.call("Page.navigate", url=address)
    browser.expect_text("Propose bands")
    if opens_dialog_first:
        browser.run("""document.querySelector("button[aria-label='Paste rolls']").click()""")
        browser.expect_text("Add 0 rolls")
    browser.run(COPY_CELLS)
    browser.call("Input.dispatchKeyEvent", type="keyDown", key="v", commands=["paste"])
    browser.expect_text("Add 2 rolls")


def paste_both_ways(browser, address):
    paste_cells(browser, address, opens_dialog_first=False)
    paste_cells(browser, address, opens_dialog_first=True)


chromium.drive(paste_both_ways)
