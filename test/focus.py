#!/usr/bin/env python3
# Takes the focus from the built page's window while it's still in view, which a page test can't do.
from chromium import Tab, click, expect_text, open_browser

# A frame's window takes the focus from the page's, just as another program's would.
TAKE_FOCUS = "document.body.appendChild(document.createElement('iframe')).contentWindow.focus()"

with open_browser() as browser:
    tab = Tab(browser)
    click(tab, "#course-creek")
    expect_text(tab, ".callout .primary", "Start paving", "Dry Creek didn't open")
    tab.key_event("keyDown", "ArrowRight")
    expect_text(tab, ".held", "Hurry", "the key didn't light its pad")
    tab.value(TAKE_FOCUS)
    expect_text(tab, "dialog h2", "Paused", "the game didn't pause")
    expect_text(tab, ".held", "", "a pad is still lit")
    tab.expect("!document.hidden", "the page was hidden, so this showed nothing about the focus")
