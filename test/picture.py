#!/usr/bin/env python3
"""Has Chromium measure the words in the built program's pictures, in real fonts."""
import json
import os
import random
import re
import shutil
import string
import subprocess
import sys

CHROMIUM = shutil.which("chromium")
if not CHROMIUM:
    print("skipped: there's no chromium to measure the pictures")
    sys.exit()

# For each font and picture, this lists the words that are cut off, and the names that touch others.
MEASURE = """<pre id=out></pre><style id=font></style><script>
const problems = [];
let measured = 0;
for (const family of ["sans-serif", "'DejaVu Sans', Verdana, sans-serif"]) {
  font.textContent = `svg text { font-family: ${family} !important }`;
  for (const svg of document.querySelectorAll("svg")) {
    const edge = svg.getBoundingClientRect();
    const all = [...svg.querySelectorAll("text")].map(text => [text, text.getBoundingClientRect()]);
    for (const [text, a] of all) {
      measured++;
      if (a.left < edge.left || a.right > edge.right || a.top < edge.top || a.bottom > edge.bottom)
        problems.push(`${text.textContent} is cut off`);
      if (!text.matches(".title, .step, .phrase")) continue;
      for (const [other, b] of all)
        if (other != text && a.left < b.right && b.left < a.right && a.top < b.bottom && b.top < a.bottom)
          problems.push(`${text.textContent} touches ${other.textContent}`);
    }
  }
}
out.textContent = JSON.stringify({measured, problems: problems.slice(0, 5)});
</script>"""

LETTERS = [c for c in string.ascii_letters + string.digits + string.punctuation if c not in "#:!+=,"]
LETTERS += "éßǄЩжשع踢‱👞"


def picture(text, *options, exit_code=0):
    with open("r.tap", "w", encoding="utf-8") as file:
        file.write(text)
    command = [os.environ["PROGRAM"], "r.tap", "--svg", "r.svg", *options]
    assert subprocess.run(command, capture_output=True).returncode == exit_code
    with open("r.svg", encoding="utf-8") as file:
        return file.read()


def crowded(rng):
    names = [f"s{n}" + "".join(rng.choices(LETTERS, k=rng.randint(0, 12))) for n in range(4)]
    lines = [f"counts {rng.randint(1, 8)}", f"swing {rng.randint(1, 3)}:1"]
    lines += [f"step {name} = ball+" for name in names]
    for name in names:
        lines += [f"phrase {name}", f"1e&a: {' '.join(rng.choices(names, k=4))}"]
    lines += ["routine"] + [rng.choice(["", "mirror "]) + rng.choice(names) for _ in range(6)]
    return picture("\n".join(lines), "--loop", str(rng.randint(1, 2)))


title = "title Intermediate adults, spring term: time steps and the Shim Sham break"
marked = "\n" * 100_000 + "counts 1\nroutine\n100000 (999/1000): L ball! R heel-drop"
pictures = [
    picture(f"{title}\ncounts 4\nswing 2:1\nroutine\n1&a2: ball! heel-drop toe-drop heel-drop"),
    picture("counts 1\nroutine\n1: toe", "--tempo", ",".join(["1000"] * 20)),
    picture(marked, "--bars", "100000", "--loop", "100", exit_code=1),  # Its notes are long.
]
for letter in LETTERS:
    # These words run far past the end of the bar, so they set the picture's width.
    name = letter * 200 + "."
    pictures.append(picture(f"title {name}\nroutine\n8: toe"))
    pictures.append(picture(f"step {name} = toe\nroutine\n8: {name}"))
    pictures.append(picture(f"phrase {name}\n8: toe\nroutine\n{name}"))
rng = random.Random(1)
pictures += [crowded(rng) for _ in range(20)]

with open("page.html", "w", encoding="utf-8") as file:
    file.write("<!doctype html><meta charset=utf-8>" + "".join(pictures) + MEASURE)
command = [CHROMIUM, "--headless", "--no-sandbox", "--user-data-dir=profile", "--dump-dom", "page.html"]
page = subprocess.run(command, check=True, capture_output=True, timeout=120).stdout.decode()
found = json.loads(re.search('<pre id="out">(.*?)</pre>', page)[1])
assert found["measured"] > 0 and not found["problems"], found
