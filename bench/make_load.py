#!/usr/bin/env python3
"""Writes a large pair of drafts and a sheet of comments, for timing.

    bench/make_load.py FOLDER [CLAUSES] [SEED]

The folder gets old.txt, new.txt and comments.csv. 5,000 clauses have about 500,000 words.
"""
import csv
import itertools
import random
import sys
import textwrap
from pathlib import Path

COMMENTS = 900
COMMON = """the of a to and shall is in be for that or with by as if an on not this are field
value when from frame it may set which data each at device message used specified request
type number should station than any all one has response can time following defined length
bit other its no only state within such same service must before after parameter""".split()
STOCK = [
    "Reserved bits shall be set to zero and ignored on receipt.",
    "The use of any other value is outside the scope of this standard.",
    "This requirement applies to all conforming implementations.",
    "An implementation may support additional values, provided that they are documented.",
    "If the request cannot be completed, the device shall report an error to the originator.",
]
STOCK_TITLES = ["General", "Overview", "Introduction", "Requirements", "Semantics", "Void"]
SWAPS = {"shall": "may", "should": "shall", "may": "shall", "must": "should"}
SYLLABLES = [c + v for c in "b c d f g l m n p r s t v st tr".split() for v in "a e i o u en or".split()]

folder = Path(sys.argv[1])
clause_count = int(sys.argv[2]) if len(sys.argv) > 2 else 5000
rng = random.Random(int(sys.argv[3]) if len(sys.argv) > 3 else 1)


def make_vocabulary(size):
    """Rarer words are longer."""
    words = dict.fromkeys(COMMON)
    while len(words) < size:
        syllables = rng.randint(2, 3) if len(words) < 1000 else rng.randint(2, 5)
        words["".join(rng.choices(SYLLABLES, k=syllables))] = None
    return list(words)


# Zipf's law, with the steeper tail that a text on one subject has.
vocabulary = make_vocabulary(20_000)
weights = [1 / (rank + 1.5) / (1 + rank / 2500) for rank in range(len(vocabulary))]
cumulative = list(itertools.accumulate(weights))
content_cumulative = list(itertools.accumulate(weights[30:]))


def draw(count):
    return rng.choices(vocabulary, cum_weights=cumulative, k=count)


def make_sentence():
    words = draw(round(rng.triangular(6, 36, 13)))
    if rng.random() < 0.4:
        words[0], words[3] = "the", rng.choice(["shall", "shall", "shall", "may", "should"])
    if rng.random() < 0.1:
        words[-2:] = ["in", f"{rng.randint(1, 20)}.{rng.randint(1, 12)}"]
    text = " ".join(word + "," * (rng.random() < 0.04) for word in words)
    return text.rstrip(",").capitalize() + "."


def make_title():
    if rng.random() < 0.12:
        return rng.choice(STOCK_TITLES)
    words = rng.choices(vocabulary[30:], cum_weights=content_cumulative, k=rng.randint(1, 5))
    return " ".join(words).capitalize()


def make_clause():
    """Returns a title, and then sentences."""
    roll = rng.random()
    count = 0 if roll < 0.06 else rng.randint(60, 140) if roll > 0.997 else rng.randint(2, 8)
    sentences = [make_sentence() for _ in range(count)]
    if sentences and rng.random() < 0.21:
        sentences.insert(rng.randint(0, count), rng.choices(STOCK, [8, 4, 2, 1, 1])[0])
    return [make_title(), *sentences]


def revise(sentence):
    words = sentence[:-1].split()
    if rng.random() < 0.2:
        for _ in range(rng.randint(1, 3)):
            at = rng.randrange(1, len(words))
            removed, added = rng.choice([(1, 1), (1, 1), (0, 1), (1, 0)])
            words[at:at + removed] = draw(added)
    if rng.random() < 0.025:
        words = [SWAPS.get(word, word) for word in words]
    return " ".join(words) + "."


def reorganize(clauses):
    result, merging = [], []
    for title, *sentences in clauses:
        sentences = [revise(sentence) for sentence in sentences]
        roll = rng.random()
        if roll < 0.16 and len(sentences) > 1:
            cut = rng.randrange(1, len(sentences))
            result += [[title, *sentences[:cut]], [make_title(), *sentences[cut:]]]
        elif 0.16 <= roll < 0.31:
            merging.append([title, *sentences])
        elif roll < 0.95:
            result.append([title, *sentences])
    rng.shuffle(merging)
    while merging:
        result.append(merging.pop() + (merging.pop()[1:] if merging else []))
    result += [make_clause() for _ in range(len(clauses) // 20)]
    rng.shuffle(result)
    return result


def write_draft(name, clauses):
    """Returns the clauses' numbers."""
    levels, numbers, blocks = [0], [], []
    for title, *sentences in clauses:
        depth = rng.choices([1, 2, 3, 4], [1, 20, 100, 130])[0] if numbers else 1
        levels = (levels + [0])[:depth]
        levels[-1] += 1
        numbers.append(".".join(map(str, levels)))
        # A wrapped line mustn't start with a number that could pass for a heading.
        body = textwrap.fill(" ".join(sentences).replace(" in ", " in~"), 100).replace("~", " ")
        blocks.append(f"{numbers[-1]} {title}\n{body}".rstrip())
    (folder / name).write_text("\n\n".join(blocks) + "\n")
    return numbers


def write_comments(clauses, numbers):
    with open(folder / "comments.csv", "w", newline="") as file:
        sheet = csv.writer(file)
        sheet.writerow(["id", "reviewer", "clause", "quote", "comment"])
        for n in range(COMMENTS):
            at = rng.randrange(len(clauses))
            words = rng.choice(clauses[at][1:] or clauses[at]).split()
            start = rng.randint(0, max(len(words) - 5, 0))
            quote = " ".join(words[start:start + rng.randint(3, 8)]) if n % 3 else ""
            sheet.writerow([f"C{n}", f"R{n % 40}", numbers[at], quote, make_sentence()])


folder.mkdir(parents=True, exist_ok=True)
old = [make_clause() for _ in range(clause_count)]
write_draft("new.txt", reorganize(old))
write_comments(old, write_draft("old.txt", old))
