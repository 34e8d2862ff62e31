#!/usr/bin/env python3
# Plays the built page on other keyboard layouts. A page test only has QWERTY, so this is a script.
import contextlib, string, sys
from chromium import CREEK_LINK, Tab, click, expect_text, open_browser, texts

COMMAND_LETTERS = "rgncuepm"
PLACES = {"KeyW": "Tilt up", "KeyA": "Level", "KeyS": "Tilt down", "KeyD": "Hurry"}


# Two frames pass, so that a key which should do nothing has had time to do something.
@contextlib.contextmanager
def holding(tab, key, code=None):
    tab.key_event("keyDown", key, code)
    frames = "new Promise(done => requestAnimationFrame(() => requestAnimationFrame(done)))"
    tab.call("Runtime.evaluate", expression=frames, awaitPromise=True)
    yield
    tab.key_event("keyUp", key, code)


def set_off_on_a_ride(tab):
    with holding(tab, "ArrowUp"):
        tab.expect(f"parseInt({texts('#speed')}) > 5", "the bike didn't leave the line")


def dvorak(tab):
    expect_text(tab, "[aria-label^=Switch]", "Switch to egg runE", "the title didn't appear")
    tab.press("e", "KeyD")
    expect_text(tab, "[aria-label^=Switch]", "Switch to raceE", "E did nothing on the title")
    click(tab, "#course-creek")
    expect_text(tab, "#eggs", "48", "the egg run didn't open")
    tab.press("e", "KeyD")
    expect_text(tab, "#eggs", "", "E didn't switch to the race")
    expect_text(tab, ".callout .primary", "Start paving", "E set the paver off")
    tab.press(",", "KeyW")
    expect_text(tab, "#tilt", "Up 4%", "the key in W's place didn't tilt up")

    tab.visit(CREEK_LINK)
    expect_text(tab, ".callout .primary", "Ride it", "the link didn't open")
    set_off_on_a_ride(tab)
    with holding(tab, "e", "KeyD"):
        expect_text(tab, ".held, #eggs, .countdown", "", "E did something during a ride")


def colemak(tab):
    click(tab, "#course-creek")
    expect_text(tab, "#tilt", "Level", "Dry Creek didn't open")
    with holding(tab, "r", "KeyS"):
        expect_text(tab, "#tilt, .held", "Level", "R steered the paver")
    tab.press("ArrowDown")
    expect_text(tab, "#tilt", "Down 4%", "the down arrow didn't tilt down")

    tab.visit(CREEK_LINK)
    expect_text(tab, ".callout .primary", "Ride it", "the link didn't open")
    set_off_on_a_ride(tab)
    with holding(tab, "ArrowDown"):
        expect_text(tab, ".held", "Brake", "the down arrow didn't brake")
    with holding(tab, "r", "KeyS"):
        expect_text(tab, "#time, .held", "0.00 s", "R didn't just start the countdown again")


# Each screen is an address, and the buttons that lead from there.
SCREENS = {
    "the title": ("/", []),
    "a new road": ("/", ["#course-creek"]),
    "the pause menu": ("/", ["#course-creek", "[aria-label=Pause]"]),
    "the start line": (CREEK_LINK, []),
}


# What a key has done by the time that the game goes on, with that key still down.
def effect(tab, screen, key, code):
    address, buttons = SCREENS[screen]
    tab.value("window.isOld = true")
    tab.visit(address)
    first = ".course" if address == "/" else ".dare"
    tab.expect(f"!window.isOld && !!document.querySelector('{first}')", f"{address} didn't load")
    for button in buttons:
        click(tab, button)
    with holding(tab, key, code):
        seen = tab.value(texts("button"))
        tab.value("document.querySelector('dialog .primary, #course-creek')?.click()")
        tab.expect("!document.querySelector('dialog, .course')", "the game didn't go on")
        return seen, tab.value(texts("button, #tilt")), tab.value(texts(".held"))


# On each screen a letter has another of the four places, and half of them are capitals.
def any_layout(tab):
    tab.call("Page.addScriptToEvaluateOnNewDocument", source="localStorage.clear()")
    for s, screen in enumerate(SCREENS):
        for i, letter in enumerate(COMMAND_LETTERS):
            key, place = letter.upper() if i % 2 == s // 2 else letter, list(PLACES)[(s + i) % 4]
            if effect(tab, screen, key, place) != effect(tab, screen, key, f"Key{letter.upper()}"):
                sys.exit(f"on {screen}, {key} does something else when it's at {place}")

    effect(tab, "a new road", "x", "KeyX")
    for i, key in enumerate(sorted(set(string.ascii_lowercase + ",;éц") - set(COMMAND_LETTERS))):
        place = list(PLACES)[i % 4]
        with holding(tab, key, place):
            expect_text(tab, ".held", PLACES[place], f"{key} doesn't steer when it's at {place}")


for play in [any_layout, dvorak, colemak]:
    with open_browser() as browser:
        play(Tab(browser))
