#!/usr/bin/env python3
# Listens to the built page in Chromium, with the browser's rule against unasked-for sound in force.
# A page test can't hear anything, so this is a script.
from chromium import Tab, open_browser

# The sound was left on at the last visit, and whatever goes to the speakers goes to a meter too.
METER = """
localStorage.setItem("sound", "true");
let meter;
const connect = AudioNode.prototype.connect;
AudioNode.prototype.connect = function (to) {
  if (to instanceof AudioDestinationNode) connect.call(this, meter ??= new AnalyserNode(to.context));
  return connect.call(this, to);
};
window.isSounding = () => {
  const samples = new Float32Array(2048);
  meter?.getFloatTimeDomainData(samples);
  return Math.max(...samples) > 0.005;
};
"""


def listen(tab, first_key):
    tab.expect("document.activeElement?.id == 'course-creek'", "the title didn't appear")
    if first_key:
        tab.press(first_key)
    tab.press("Enter")
    tab.expect("!!document.querySelector('.callout button')", "Dry Creek didn't open")
    tab.press("ArrowRight")
    tab.expect("isSounding()", f"the paver is silent, with {first_key} as the first key")
    for key in ["p", "m"]:
        tab.press(key)
        tab.expect("!isSounding()", f"{key} didn't stop the sound")
        tab.press(key)
        tab.expect("isSounding()", f"{key} didn't bring the sound back")
    tab.press("c")
    tab.expect("!!document.querySelector('.course') && !isSounding()", "the foreman can be heard")


# A browser doesn't take Alt, Shift or Escape as leave to make a sound.
for first_key in [None, "Alt", "Shift", "Escape"]:
    with open_browser() as browser:
        listen(Tab(browser, first_script=METER), first_key)
