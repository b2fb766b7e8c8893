#!/usr/bin/env python3
"""Runs the built program, $PROGRAM, on a season's worth of cards, and checks its whole report."""

import math
import os
import random
import subprocess
import sys

CARD_COUNT = int(sys.argv[1]) if len(sys.argv) > 1 else 2000
COPY_EVERY = 50  # Each card with such a number has the same passage as the one before it.

rng = random.Random(1)
vocabulary = ["".join(rng.choices("bcdfgkpqxz", k=6)) for _ in range(5000)]
page = ["<style>.c1{background-color:#ffff00}.c2{font-weight:700}</style><h1>Speaker: Ana</h1><h2>1AC</h2>"]
script = ["READING SCRIPT\n\n== Ana ==\n"]
card_lines = []
word_count = negation_count = 0

for number in range(1, CARD_COUNT + 1):
    if number % COPY_EVERY != 0:
        sentences = [rng.choices(vocabulary, k=20) for _ in range(25)]

    page.append("<h4>Same claim</h4><p>Li 19, a chemist<p>")
    spoken = []
    for words in sentences:
        skips_negation = rng.random() < 0.02
        page.append(f"Then <span class=c1>{' '.join(words[:3])} <span class=c2>{words[3]}</span></span> ")
        page.append(f"could, as if {' '.join(words[4:])}{' not' if skips_negation else ''}. ")
        spoken += words[:4]
        negation_count += skips_negation

    script.append(f"\n{number}. Same claim\n   Li 19, a chemist\n   > {' '.join(spoken)}\n")
    word_count += 4 + len(spoken)
    card_lines.append((word_count, f"{number}. Same claim ({4 + len(spoken)} words)"))
    if number == 16:
        late_words = spoken[36:41]  # 8:00 is 1,600 words, and each card has 104.

with open("season.html", "w") as file:
    file.write("".join(page))

report = subprocess.run([os.environ["PROGRAM"], "season.html"], capture_output=True, text=True, check=True).stdout
assert report.startswith("".join(script) + "\nTIMING\n")

timing = report.split("\nTIMING\n")[1].splitlines()[2].split()
assert timing[:3] == ["Ana", str(CARD_COUNT), str(word_count)], timing
assert report.count('Skips the negation "not"') == negation_count
assert report.count("- Shares ") == CARD_COUNT // COPY_EVERY


def clock(words, less_seconds=0):
    seconds = math.ceil(words * 60 / 200) - less_seconds
    return f"{seconds // 60}:{seconds % 60:02}"


assert report.split("\nSPEECHES\n\n")[1].split("\n\n")[0].splitlines() == [
    f"1AC (Ana, season.html): {clock(word_count)} of 8:00, {clock(word_count, 480)} over",
    *(f"   {clock(so_far).rjust(len(clock(word_count)))}  {title}" for so_far, title in card_lines),
    f'   Time runs out in card 16, before "{" ".join(late_words)}".',
    f"   Cut {word_count - 1600} words, or read at {math.ceil(word_count / 8)} words a minute.",
]

# Each sentence skips "could" and "if". Ignoring them leaves the rest of the report as it was.
ignoring = [os.environ["PROGRAM"], "--ignore", "could", "--ignore", "as if", "season.html"]
parts, review = subprocess.run(ignoring, capture_output=True, text=True, check=True).stdout.split("CARDS TO REVIEW")
assert parts == report.split("CARDS TO REVIEW")[0]
assert review.splitlines()[0].endswith(f"({50 * CARD_COUNT} flags ignored)")
assert report.count("Skips the") == 50 * CARD_COUNT + negation_count
assert review.count("Skips the") == review.count('Skips the negation "not"') == negation_count
assert review.count("- Shares ") == CARD_COUNT // COPY_EVERY

# One long sentence is full of words that hyphens and tracked changes hide.
REPEATS = 10 * CARD_COUNT
hidden = "<mark>it</mark> nev<del>a</del><ins>e</ins>r un&shy;<br><mark>safe</mark> <s>might</s>will im- pos- sible "
with open("sentence.html", "w") as file:
    file.write("<h4>A</h4><p>Li 19<p>So " + hidden * REPEATS)

ignoring = [os.environ["PROGRAM"], "--only", "review", "--ignore", "might", "sentence.html"]
review = subprocess.run(ignoring, capture_output=True, text=True, check=True, timeout=60).stdout
assert review.splitlines()[0].endswith(f"({REPEATS} flags ignored)")
assert review.count("Skips the") == 3 * REPEATS
assert all(review.count(f'"{word}"') == REPEATS for word in ("never", "un safe", "im- pos- sible"))
