#!/usr/bin/env python3
# Drops the built page in Chromium, and leaves it for another, neither of which a page test can do.
# Each time, Mesa Steps is open in the first tab, and then a second tab throws Dry Creek away.
from chromium import Tab, open_browser

OFFER = "document.querySelector('[aria-label^=Bring]')?.ariaLabel"


def pave_and_leave(tab, course):
    tab.expect(f"!!document.querySelector('#course-{course}')", "the title didn't appear")
    tab.value(f"document.querySelector('#course-{course}').click()")
    tab.expect("!!document.querySelector('.callout button')", "the course didn't open")
    tab.press("ArrowRight")
    tab.expect("document.querySelector('#depth').textContent != '0 in'", "nothing was paved")
    tab.press("c")
    tab.expect(f"localStorage.road?.includes('{course}')", "the road wasn't remembered")


def open_mesa(browser):
    tab = Tab(browser)
    pave_and_leave(tab, "mesa")
    tab.press("u")
    tab.expect("!!document.querySelector('.lever')", "the road didn't come back")
    return tab


def throw_creek_away_behind(first):
    second = Tab(first.browser)
    first.expect("document.hidden", "the first tab wasn't hidden")
    pave_and_leave(second, "creek")
    first.expect("localStorage.road.includes('creek')", "the first tab didn't hear of Dry Creek")


def leave(tab):
    tab.visit("/icon.svg")
    tab.expect("location.pathname == '/icon.svg'", "the page wasn't left")


def drop(tab):
    tab.browser.send(method="Page.crash", **tab.session)
    tab.browser.wait_for(lambda message: message.get("method") == "Inspector.targetCrashed")


def expect_offer(tab, course, complaint):
    tab.visit("/")
    tab.expect(f"{OFFER} == 'Bring back my road on {course}'", complaint)


with open_browser() as browser:
    tab = open_mesa(browser)
    throw_creek_away_behind(tab)
    drop(tab)
    expect_offer(tab, "Mesa Steps", "a dropped page lost its road")

with open_browser() as browser:
    tab = open_mesa(browser)
    leave(tab)
    throw_creek_away_behind(tab)
    expect_offer(tab, "Dry Creek", "a page that was left threw its road away a second time")
