#!/usr/bin/env python3
"""Runs the built program at full size, on drafts whose right answers are known."""
import csv
import itertools
import os
import random
import subprocess
import sys
import time
from pathlib import Path

CLAUSES = int(sys.argv[1]) if len(sys.argv) > 1 else 5000
COMMENTS = 900
STOCK_SENTENCE = "Reserved bits shall be set to zero and ignored on receipt."
OPENINGS = ["The device shall", "A station may", "The gateway shall", "This field is"]

rng = random.Random(1)
vocabulary = [f"w{rank}" for rank in range(8000)]
zipf_weights = list(itertools.accumulate(1 / (rank + 1) for rank in range(len(vocabulary))))


def make_clause():
    sentences = [STOCK_SENTENCE] if rng.random() < 0.2 else []
    for _ in range(rng.randint(2, 8)):
        words = rng.choices(vocabulary, cum_weights=zipf_weights, k=rng.randint(8, 26))
        sentences.append(f"{rng.choice(OPENINGS)} {' '.join(words)}.")
    return sentences


def reorganize(clauses):
    """Splits, merges and deletes some of the clauses, and shuffles them all."""
    result = []
    for clause in clauses:
        roll = rng.random()
        if roll < 0.15:
            result += [clause[0::2], clause[1::2]]
        elif roll < 0.3 and result:
            result[-1] = result[-1] + clause
        elif roll < 0.95:
            result.append(clause)
    rng.shuffle(result)
    return result


def carry(name, old, new, comments):
    """Writes two drafts that have no subclauses, and runs the program on them."""
    for file, clauses in [(f"{name}-old.txt", old), (f"{name}-new.txt", new)]:
        Path(file).write_text("".join(f"1.{n} {' '.join(c)}\n\n" for n, c in enumerate(clauses)))
    return run(name, comments)


def run(name, comments):
    """Runs the program, and returns each relocated comment's clause and the orphans' ids."""
    files = [f"{name}-old.txt", f"{name}-new.txt", f"{name}.csv"]
    with open(files[2], "w", newline="") as sheet:
        csv.writer(sheet).writerows([("id", "clause", "quote"), *comments])

    start = time.monotonic()
    subprocess.run([os.environ["PROGRAM"], *files, "--out", name], input="", text=True, check=True)
    print(f"{name}: {time.monotonic() - start:.1f} s")
    relocated = [(row["id"], row["clause"]) for row in read_rows(f"{name}/relocated.csv")]
    return relocated, [row["id"] for row in read_rows(f"{name}/orphaned.csv")]


def read_rows(file):
    with open(file, newline="") as opened:
        return list(csv.DictReader(opened))


def test_reorganized_standard():
    old = [make_clause() for _ in range(CLAUSES)]
    new = reorganize(old) + [make_clause() for _ in range(CLAUSES // 20)]
    homes = {sentence: f"1.{n}" for n, clause in enumerate(new) for sentence in clause}
    weakened = set(rng.sample([c[-1] for c in old if "shall" in c[-1] and c[-1] in homes], 50))
    new = [[s.replace("shall", "should") if s in weakened else s for s in c] for c in new]

    comments, relocated, orphaned = [], [], []
    for n in range(COMMENTS):
        clause = rng.randrange(CLAUSES)
        sentence = rng.choice([s for s in old[clause] if s != STOCK_SENTENCE])
        comments.append((f"C{n}", f"1.{clause}", " ".join(sentence.split()[2:9])))
        if sentence in homes:
            relocated.append((f"C{n}", homes[sentence]))
        else:
            orphaned.append(f"C{n}")

    assert carry("standard", old, new, comments) == (relocated, orphaned)
    assert Path("standard/warnings.txt").read_text().count("Changed: shall -> should") == 50


def test_sections():
    """Shuffles the parts of one large section, rewords their titles, and makes some informative."""
    parts = [[make_clause() for _ in range(4)] for _ in range(CLAUSES // 5)]
    order = rng.sample(range(len(parts)), len(parts))
    informative = set(order[:10])

    def write(file, name, listed):
        lines = [f"1 {name}"]
        for n, (title, clauses) in enumerate(listed, 1):
            lines += [f"1.{n} {title}"] + [f"1.{n}.{k} {' '.join(c)}" for k, c in enumerate(clauses, 1)]
        Path(file).write_text("\n\n".join(lines))

    write("sections-old.txt", "Everything", [(f"Old{at}", part) for at, part in enumerate(parts)])
    titles = [f"New{at}" + " (informative)" * (at in informative) for at in range(len(parts))]
    write("sections-new.txt", "All", [(titles[at], parts[at]) for at in order])

    comments, relocated = [("top", "1", "")], [("top", "1")]
    for n in range(COMMENTS):
        at, k = rng.randrange(len(parts)), rng.randrange(4)
        words = parts[at][k][-1].split()
        quote = " ".join(words if n % 3 == 1 else words[:6] + ["misquoted"] + words[7:])
        comments.append((f"C{n}", "1", quote) if n % 3 else (f"C{n}", f"1.{at + 1}", ""))
        relocated.append((f"C{n}", f"1.{order.index(at) + 1}" + f".{k + 1}" * (n % 3 > 0)))

    assert run("sections", comments) == (relocated, [])
    assert Path("sections/warnings.txt").read_text().count("Standing: binding -> informative") == 50
    assert {row["change"] for row in read_rows("sections/clauses.csv")} <= {"kept", "moved"}


def test_lists():
    """Each comment lists up to 20 clauses, and the last lists them all."""
    old = [make_clause() for _ in range(CLAUSES)]
    order = rng.sample(range(CLAUSES), CLAUSES)
    homes = {at: f"1.{n}" for n, at in enumerate(order)}
    lists = [rng.choices(order, k=rng.randint(2, 20)) for _ in range(COMMENTS)] + [range(CLAUSES)]

    comments, relocated = [], []
    for n, listed in enumerate(lists):
        separator = rng.choice([", ", ";", " and ", ", and "])
        comments.append((f"C{n}", separator.join(f"1.{at}" for at in listed), ""))
        relocated.append((f"C{n}", ", ".join(dict.fromkeys(homes[at] for at in listed))))

    assert carry("lists", old, [old[at] for at in order], comments) == (relocated, [])


def test_tables():
    """Each clause is a table. Some sentences move to another or are deleted, and some statuses change."""
    old = [[[s for s in make_clause() if s != STOCK_SENTENCE][:3] for _ in range(2)] for _ in range(CLAUSES)]
    new = [[list(cell) for cell in table] for table in old]
    order = rng.sample(range(CLAUSES), CLAUSES)
    edited, regraded = order[: CLAUSES // 10], set(order[CLAUSES // 20 : CLAUSES // 5])
    comments, relocated, orphaned = [], [], []
    for n, at in enumerate(edited):
        sentence, to = new[at][1].pop(rng.randrange(2)), order[-1 - n]
        comments.append((f"C{n}", f"1.{at}", " ".join(sentence.split()[2:])))
        if n % 3:
            new[to][1].append(sentence)
            relocated.append((f"C{n}", f"1.{to}"))
        else:
            orphaned.append(f"C{n}")

    for file, tables, optional in [("tables-old.txt", old, set()), ("tables-new.txt", new, regraded)]:
        lines = []
        for at, (first, second) in enumerate(tables):
            status = "Optional" if at in optional else "Required"
            lines += [f"1.{at} Part{at}", "", f"| R1 | {' '.join(first)} | Inspection | {status} |"]
            lines += [f"| R2 | {' '.join(second)} | Inspection | Required |", ""]
        Path(file).write_text("\n".join(lines))

    assert run("tables", comments) == (relocated, orphaned)
    warnings = Path("tables/warnings.txt").read_text()
    assert warnings.count("Changed: ") == warnings.count("| Optional\n") == len(regraded)
    assert "Added: " not in warnings


def test_scores_at_the_limit_of_16_bits():
    for size in [32_766, 32_767, 66_000]:
        clauses = [[f"w{n}" for n in range(size)]]
        name = f"words-{size}"
        assert carry(name, clauses, clauses, [("A", "1.0", "")]) == ([("A", "1.0")], [])
        assert read_rows(f"{name}/clauses.csv")[0]["score"] == str(2 * size)


def test_tables_at_the_limit_of_16_bits():
    """An exact copy needs no table, so these have a word replaced."""
    for size in [32_766, 32_770]:
        old = [f"w{n}" for n in range(size)]
        new = old[:500] + ["other"] + old[501:]
        name = f"changed-{size}"
        assert carry(name, [old], [new], [("A", "1.0", "")]) == ([("A", "1.0")], [])
        assert read_rows(f"{name}/clauses.csv")[0]["score"] == str(2 * size - 3)


def test_one_sentence_repeated_thousands_of_times():
    old = ["E."] * 5000
    new = old[:213] + ["must"] + old[214:]
    assert carry("repeated", [old], [new], [("A", "1.0", "")]) == ([("A", "1.0")], [])
    assert "must" in Path("repeated/warnings.txt").read_text()


test_reorganized_standard()
test_sections()
test_lists()
test_tables()
test_one_sentence_repeated_thousands_of_times()
test_scores_at_the_limit_of_16_bits()
test_tables_at_the_limit_of_16_bits()
