#!/usr/bin/env python3
# Has Chromium refuse to copy a dare's link. A page test's browser never refuses, so this is a script.
from chromium import CREEK_LINK, Tab, click, expect_text, open_browser, texts

REFUSAL = """
navigator.clipboard.writeText = navigator.clipboard.write =
  () => Promise.reject(new DOMException("refused", "NotAllowedError"));
document.execCommand = () => false;
"""

with open_browser() as browser:
    tab = Tab(browser, CREEK_LINK, first_script=REFUSAL)
    expect_text(tab, ".callout .primary", "Ride it", "the link didn't open")
    tab.key_event("keyDown", "ArrowUp")
    tab.expect(f"parseInt({texts('#time')}) >= 4", "the ride didn't begin")
    expect_text(tab, ".total dd", "2,267", "the bike didn't get home")
    click(tab, "dialog button:has(svg)")
    refusal = "This browser wouldn’t copy the link."
    tab.expect(f"{texts('.toast')}.includes('{refusal}')", "the page didn't say that it was refused")
    expect_text(tab, "dialog[open] .total dd", "2,267", "the result didn't stay up")
