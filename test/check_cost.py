#!/usr/bin/env python3
# Counts the instructions that the built server takes to check an article, and fails if they're over
# a budget. Unlike a time, the count hardly depends on how busy the machine is. It has to be the
# real server, since a Frozen costs far more in a request than in a Stet test.
import os, pathlib, platform, re, shutil, tempfile
from helpers.server import call, running, sign_in

# Bangor, and then Pentref 0 to Pentref 199, each with the parts that `more` gives for its number.
def paper(more):
    return [{"spelling": "Bangor"}] + [{"spelling": f"Pentref {n}"} | more(n) for n in range(200)]

def avoiding(count, pattern="Coed {n} {i}"):
    return paper(lambda n: {"avoided": [pattern.format(n=n, i=i) for i in range(count)]})

def repeated(phrase, mark):
    return (phrase * 500, [mark] * 500)

short = ("Aeth pawb i Fangor.", ["right"])

# Each has a paper, an article with its marks, and the millions of instructions that it's known to
# need. They vary the things that a check's work grows with. Lower a count when you gain on it. If
# one rises, time both builds before you raise it, since 11% more has meant 40% longer.
cases = {
    "no other names": (avoiding(0), short, 6.9),
    "5 spellings to avoid": (avoiding(5), short, 26.2),
    "20 spellings to avoid": (avoiding(20), short, 84.5),
    "spellings that no table changes": (avoiding(20, "Allt {n} {i}"), short, 37.2),
    "spellings with a Y and punctuation": (avoiding(5, "Y Coed {n} ({i})"), short, 26.9),
    "spellings that places share": (avoiding(5, "Coed {i}"), short, 23.8),
    "English names": (paper(lambda n: {"english": f"Wood {n}"}), short, 8.6),
    "an article of listed names": (avoiding(0), repeated("Aeth i Pentref 3. ", "wrong"), 47.4),
    "an article of spellings to avoid": (avoiding(1), repeated("i Goed 3 0'r ", "wrong"), 81.9),
}

# The server may abandon a slow request and start it over, on the same thread or another. So each
# thread counts only its last run of `proofread`, and the longest of those is the one that finished.
callgrind = [
    "valgrind",
    "--tool=callgrind",
    "--toggle-collect=proofreading.proofread#*",
    "--zero-before=proofreading.proofread#*",
    "--separate-threads=yes",
]

def millions_to_check(entries, article, marks):
    with tempfile.TemporaryDirectory() as data, tempfile.TemporaryDirectory() as counts:
        with running(data):
            sign_in()
            call("standard/load")
            for entry in entries:
                call("places/add", entry=entry)

        with running(data, under=[*callgrind, f"--callgrind-out-file={counts}/thread"]):
            mentions = call("proofreading/report", article=article)["mentions"]
            assert [it["mark"] for it in mentions] == marks

        threads = "".join(file.read_text() for file in pathlib.Path(counts).iterdir())
        count = max(map(int, re.findall(r"^summary: (\d+)", threads, re.MULTILINE)))
        assert count > 0, "nothing was counted, so `proofread` has been renamed or inlined"
        return count / 1e6

def skip(reason):
    with open(os.environ["SKIP_FILE"], "w") as file:
        file.write(reason)
    raise SystemExit

if platform.machine() != "x86_64" or not shutil.which("valgrind"):
    skip("its budgets are for x86-64, and it needs valgrind")
if not os.path.exists(os.environ["PROGRAM"] + ".needs"):  # A development build has no such file.
    skip("its budgets are for an optimized build, so add --thorough")

over = []
for name, (entries, (article, marks), known) in cases.items():
    budget = known * 1.03 + 1  # The server's own upkeep can add about half a million.
    millions = millions_to_check(entries, article, marks)
    print(f"{name}: {millions:.1f} million instructions, of {budget:.1f}")
    if millions > budget:
        over.append(name)

assert not over, f"over budget: {over}"
