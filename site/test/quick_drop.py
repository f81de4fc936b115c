#!/usr/bin/env python3
"""Lets a card go on the top of the Unmatched box, in the instant that the mouse gets there.

A page test draws a frame between any two steps, so this drives Chromium over the built site.
"""
import json, sys

sys.dont_write_bytecode = True
import chromium


def point_in(browser, selector, x, y):
    box = json.loads(browser.run(f"JSON.stringify(document.querySelector('{selector}').getBoundingClientRect())"))
    return {"x": box["x"] + x, "y": box["y"] + y, "button": "left"}


def drop_quickly(browser, address):
    browser.call("Emulation.setDeviceMetricsOverride", width=1280, height=800, deviceScaleFactor=1, mobile=False)
    browser.call("Page.navigate", url=address)
    browser.expect_text("3 rolls · 187")
    card, new_band = point_in(browser, "#band-0 .readings", 5, 5), point_in(browser, ".new-band", 50, 30)
    pile = point_in(browser, ".pile", 50, 2)
    browser.call("Input.dispatchMouseEvent", type="mousePressed", clickCount=1, **card)
    browser.call("Input.dispatchMouseEvent", type="mouseMoved", **new_band)
    browser.expect_text("Fits, at")
    browser.send("Input.dispatchMouseEvent", type="mouseMoved", **pile)
    browser.call("Input.dispatchMouseEvent", type="mouseReleased", clickCount=1, **pile)
    browser.expect_text("4 rolls · 280.5")


chromium.drive(drop_quickly)
