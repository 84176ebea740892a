#!/usr/bin/env python3
"""Draws a cloth in Chromium, and looks at an overprint that has part of each slice's sign in it.

It needs a browser, so the gate doesn't run it. Set PROGRAM, and run this in an empty folder.
"""
import json, os, re, subprocess

birth = os.path.join(os.path.dirname(__file__), "../births/rains.birth")
subprocess.run([os.environ["PROGRAM"], birth, "--at", "27", "--svg", "cloth.svg"], check=True, capture_output=True)
with open("cloth.svg") as file:
    cloth = file.read()
x, y = re.findall(r"href='#stray-4' x='(.*?)' y='(.*?)'", cloth)[2]

with open("page.html", "w") as file:
    file.write(f"""<body><script>
      const image = new Image();
      image.onload = () => {{
        const pen = new OffscreenCanvas(1400, 1400).getContext("2d");
        pen.drawImage(image, 0, 0, 1400, 1400 * image.height / image.width);
        document.body.textContent = `[${{pen.getImageData({x} + 1, {y} - 13, 28, 28).data}}]`;
      }};
      image.src = "data:image/svg+xml," + encodeURIComponent({json.dumps(cloth)});
    </script>""")

command = ["chromium", "--headless", "--no-sandbox", "--dump-dom", os.path.abspath("page.html")]
page = subprocess.run(command, check=True, capture_output=True, text=True, timeout=60).stdout
levels = json.loads(re.search(r"<body>(\[.*\])", page)[1])
pixels = [levels[at:at + 3] for at in range(0, len(levels), 4)]


def fraction(colour):
    wanted = bytes.fromhex(colour)
    return sum(all(abs(a - b) < 30 for a, b in zip(pixel, wanted)) for pixel in pixels) / len(pixels)


assert not any(max(pixel) < 70 for pixel in pixels), "some of it is nearly black"
assert fraction("6f9c48") > 0.4, "it isn't green"
assert fraction("f7ecd2") > 0.15, "the signs aren't left undyed"
assert fraction("1b3494") > 0.02 and fraction("9a5a00") > 0.02, "a sign has no edge"
