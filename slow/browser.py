#!/usr/bin/env python3
"""Opens cloths in Chromium, in a window 1400 by 900, and points all over each of their signs.

It needs a browser, so the gate doesn't run it. Set PROGRAM, and run this in an empty folder.
"""
import json, os, re, subprocess

LOOK = """<script><![CDATA[
  const cloth = document.documentElement, opened = cloth.getBoundingClientRect();
  const seen = {top: opened.top, width: opened.width,
                overflows: scrolled(99, 0), scrolls: scrolled(0, 99), signs: 0, wrong: []};

  function scrolled(x, y) { scrollTo(x, y); return scrollX + scrollY > 0; }

  for (const mark of document.querySelectorAll("#indigo > use, #ochre > use")) {
    const sign = document.querySelector(`${mark.getAttribute("href")} [stroke=currentColor]`);
    let place = new DOMMatrix();
    for (let part = sign; !part.id; part = part.parentNode) {
      const own = part.transform.baseVal.consolidate();
      if (own) place = DOMMatrix.fromMatrix(own.matrix).multiply(place);
    }

    const scale = opened.width / 1400, [x, y] = [mark.x.baseVal.value, mark.y.baseVal.value];
    scrollTo(0, y * scale - 400);
    const corner = cloth.getBoundingClientRect();
    const points = [new DOMPoint(0, 0)];
    for (let step = 0; step < 12; step++) points.push(sign.getPointAtLength(sign.getTotalLength() * step / 12));
    for (const point of points) {
      const at = place.transformPoint(point);
      const found = document.elementFromPoint(corner.left + (x + at.x) * scale, corner.top + (y + at.y) * scale);
      const caption = found?.querySelector(":scope > title")?.textContent;
      if (caption != mark.textContent) seen.wrong.push([mark.textContent, caption]);
    }

    seen.signs++;
  }

  cloth.replaceChildren(JSON.stringify(seen));
]]></script></svg>"""


def look(birth, options):
    with open("night.birth", "w") as file:
        file.write(birth)
    command = [os.environ["PROGRAM"], "night.birth", "--svg", "cloth.svg", *options.split()]
    subprocess.run(command, check=True, capture_output=True)
    with open("cloth.svg") as file:
        cloth = file.read()
    with open("cloth.svg", "w") as file:
        file.write(cloth.replace("</svg>", LOOK))

    command = ["chromium", "--headless", "--no-sandbox", "--window-size=1400,900", "--dump-dom", "cloth.svg"]
    page = subprocess.run(command, check=True, capture_output=True, text=True, timeout=120).stdout
    return json.loads(re.search(r">(\{.*\})<", page)[1])


def example(name):
    with open(os.path.join(os.path.dirname(__file__), f"../births/{name}.birth")) as file:
        return file.read()


for birth, options in [
    (example("rains"), "--at 27"),
    (example("rains") + "share indigo indigo indigo ochre ochre ochre\n", ""),
    (example("rains").replace("rain x2 heron x2", "rain x100"), ""),
    (example("flood"), "--from 100 --to 0"),
    (example("harvest"), "--only indigo"),
]:
    seen = look(birth, options)
    assert seen["top"] == 0 and seen["width"] >= 1000, (options, seen["top"], seen["width"])
    assert seen["scrolls"] and not seen["overflows"], options
    assert seen["signs"] > 100 and not seen["wrong"], (options, len(seen["wrong"]), seen["wrong"][:3])
