#!/usr/bin/env python3
# Counts the instructions that the built server takes to check an article, and fails if they're over
# a budget. Unlike a time, the count doesn't depend on how busy the machine is. It has to be the
# real server, since a Frozen costs far more in a request than in a Stet test.
import os, platform, re, shutil, tempfile
from helpers.server import call, running, sign_in

# Bangor, and then Pentref 0 to Pentref 199, each with the parts that `more` gives for its number.
def paper(more):
    return [{"spelling": "Bangor"}] + [{"spelling": f"Pentref {n}"} | more(n) for n in range(200)]

def avoiding(count, pattern="Coed {n} {i}"):
    return paper(lambda n: {"avoided": [pattern.format(n=n, i=i) for i in range(count)]})

short = ("Aeth pawb i Fangor.", ["right"])

# Each has a paper, an article with its marks, and a budget in millions of instructions.
cases = {
    "20 spellings to avoid": (avoiding(20), short, 107),
}

def millions_to_check(entries, article, marks):
    with tempfile.TemporaryDirectory() as folder:
        data, counts = f"{folder}/data", f"{folder}/counts"
        with running(data):
            sign_in()
            call("standard/load")
            for entry in entries:
                call("places/add", entry=entry)

        counter = ["valgrind", "--tool=callgrind", "--toggle-collect=proofreading.proofread#*"]
        with running(data, under=[*counter, f"--callgrind-out-file={counts}"]):
            mentions = call("proofreading/report", article=article)["mentions"]
            assert [it["mark"] for it in mentions] == marks

        with open(counts) as lines:
            count = int(re.search(r"^summary: (\d+)", lines.read(), re.MULTILINE)[1])
        assert count > 0, "nothing was counted, so `proofread` has been renamed or inlined"
        return count / 1e6

def skip(reason):
    with open(os.environ["SKIP_FILE"], "w") as file:
        file.write(reason)
    raise SystemExit

if platform.machine() != "x86_64" or not shutil.which("valgrind"):
    skip("its budgets are for x86-64, and it needs valgrind")
if not os.path.exists(os.environ["PROGRAM"] + ".needs"):  # A development build has no such file.
    skip("its budgets are for an optimized build, so add --thorough")

over = []
for name, (entries, (article, marks), budget) in cases.items():
    millions = millions_to_check(entries, article, marks)
    print(f"{name}: {millions:.1f} million instructions, of {budget}")
    if millions > budget:
        over.append(name)

assert not over, f"over budget: {over}"
