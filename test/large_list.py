#!/usr/bin/env python3
# Runs the built server with far more names than a community paper has, and the longest article
# that it accepts. It checks the answers, and prints how long each took.
import itertools, tempfile, time, unicodedata
from helpers.server import call, running, sign_in

def timed(export, **arguments):
    start = time.monotonic()
    result = call(export, **arguments)
    print(f"{export}: {(time.monotonic() - start) * 1000:.0f} ms")
    return result

# Anyone may join and send a query, so none may hold up the server. These take under 0.2 s.
def check_is_quick(export, limit=3, **arguments):
    start = time.monotonic()
    try:
        call(export, **arguments)
    finally:
        seconds = time.monotonic() - start
        assert seconds < limit, (export, ascii(arguments)[:80], seconds)

# What the checker finds in the longest article of this sentence, and how many times that fits.
def proofread_repeated(sentence):
    count = 50_000 // len(sentence.encode())
    return timed("proofreading/report", article=sentence * count)["mentions"], count

def list_2000_names():
    call("standard/load")
    starts = "Bryn Cae Dôl Glan Llan Maes Pant Rhos Tŷ Chwarel".split()
    middles = "aber coed derw eithin helyg onnen celyn gwern bedw ywen".split()
    for start, middle, number in itertools.product(starts, middles, range(20)):
        call("places/add", entry={"spelling": f"{start}{middle} {number}"})

# Each kind of search is tried with an ending and without.
def check_searches():
    found = timed("finding/find", typed="i Lanaber 7")["sources"]
    assert [it["listed"]["entry"]["spelling"] for it in found] == ["Glanaber 7", "Llanaber 7"]
    assert timed("finding/find", typed="i Lanaber 7'n")["sources"] == found

    for typed in ["a " * 100, "a " * 98 + "ab'r", "“" + "a " * 97 + "ab'r"]:
        assert timed("finding/find", typed=typed)["sources"] == []

    assert len(timed("lookup/suggest", typed="b")) == 10
    assert len(timed("lookup/suggest", typed="Bryncoed 3’r")) == 1

    for search in ["nghaecoed", "nghaecoed'n"]:
        assert timed("places/list", query={"search": search})["total"] == 20

def check_longest_articles():
    for sentence in ["Aeth i Bryncoed 3 ddoe. ", "Aeth i Bryncoed 3'r ddoe. "]:
        mentions, count = proofread_repeated(sentence)
        assert [it["meanings"][0]["wanted"] for it in mentions] == ["i Fryncoed 3"] * count

# In capitals any word may begin a name, and so may a Roman numeral that's one character.
def check_articles_of_capitals():
    assert timed("proofreading/report", article="A " * 25_000)["mentions"] == []
    assert timed("proofreading/report", article="A. " * 16_000)["mentions"] == []
    check_is_quick("proofreading/report", limit=1, article="Ⅰ " * 12_500)

# The checker reads what's in front of Bryn once for each of these.
def list_namesakes():
    for number in range(10):
        call("places/add", entry={"spelling": "Bryn", "area": f"Plwyf {number}"})

# A character of each Unicode category, and of each that has invisible ones or capitals, and the
# letters that a search ignores.
def check_odd_characters():
    samples = {unicodedata.category(chr(n)): chr(n) for n in reversed(range(0x10000))}
    del samples["Cs"]  # Half of a surrogate pair isn't text.
    others = "\ufe0f\u3164\u200b\u2065ⅠⒶ\u02bc\u0640"
    for sample, gap in itertools.product([*samples.values(), *others], ["", " "]):
        filler = (sample + gap) * (24_000 // len((sample + gap).encode()))
        check_is_quick("proofreading/report", article=f"{filler}{filler} Bryn")
        check_is_quick("proofreading/report", article=f"i {filler} Bryn {filler}")

def check_opening_marks():
    mentions, count = proofread_repeated("i (“Bryncoed 3”) ")
    assert [it["mark"] for it in mentions] == ["doubtful"] * count
    for mark in "\"'“‘([":
        marks = mark * (24_000 // len(mark.encode()))
        check_is_quick("proofreading/report", article=f"a a a a i {marks}y {marks}Bryn")

def check_respelling_a_word_with_1000_exceptions():
    exception = {"word": "trwy", "lead": "trwy", "form": "Cae"}
    for number in range(1_000):
        call("places/add", entry={"spelling": f"Cae {number:03}", "word_exceptions": [exception]})
    trwy = next(it for it in call("tables/rulebook")["triggers"] if it["word"] == "trwy")
    change = {"was": trwy, "now": trwy | {"word": "trw"}}
    message = timed("words/update", status=400, word="trwy", change=change)["message"]
    assert message.endswith("Cae 003, Cae 004 and 995 more."), message

def check_oversized_arguments():
    # Each of these words is different, and has no letters, so every name matches it.
    words = ["".join(word) for word in itertools.product("!#$&()*+-./;<=>?", repeat=4)]
    for text in [" ".join(words), ",".join(f"a:{word}" for word in words)]:
        for part in ["filter", "sort", "search"]:
            check_is_quick("places/list", status=400, query={part: text})
            check_is_quick("places/list", query={part: text[:1_000]})
        check_is_quick("finding/find", status=400, typed=text)
        check_is_quick("proofreading/report", status=400, article=text)
        check_is_quick("lookup/suggest", typed=text)
        check_is_quick("lookup/picked", id=text)
        check_is_quick("places/one", status=404, id=text)
        check_is_quick("history/of_place", id=text)
        check_is_quick("history/recent", before=text)

# Each of 2,000 more places has an English name and 20 spellings to avoid, all of 80 characters.
def check_other_names():
    def longest(start):
        return (start + " Pen-y-bŵlch" * 7)[:79] + "a"

    for number in range(2_000):
        avoided = [longest(f"Coed {number:04} {i:02}") for i in range(20)]
        entry = {"spelling": f"Pentref {number}", "english": longest(f"Wood {number}"), "avoided": avoided}
        call("places/add", entry=entry)
    call("places/add", entry={"spelling": "Caergybi", "english": "Holyhead", "avoided": ["A", "Tros"]})

    changed = longest("Goed 0007 19")
    [place] = timed("finding/find", typed=f"i “{changed}”")["renamed"]
    assert place["phrase"] == {"lead": "i", "name": "Bentref 7"}
    assert len(timed("lookup/suggest", typed=longest("Coed 0007 19"))) == 1
    assert timed("places/list", query={"search": "coed000719pen"})["total"] == 1

    for name, mark, wanted in [(changed, "wrong", "i Bentref 7"), ("Holyhead", "doubtful", "i Gaergybi")]:
        mentions, count = proofread_repeated(f"i {name}. ")
        assert [(it["mark"], it["meanings"][0]["wanted"]) for it in mentions] == [(mark, wanted)] * count

    for number in range(20):
        avoided = [longest(f"Porth {number:02} {i:02}") for i in range(20)]
        call("places/add", entry={"spelling": f"Tref {number}", "english": "Newport", "avoided": avoided})
    mentions = timed("proofreading/report", article="i Newport " * 5_000)["mentions"]
    assert [len(it["meanings"]) for it in mentions] == [20] * 5_000

    call("places/add", entry={"spelling": "Gam"})
    mentions = timed("proofreading/report", article="Am " * 16_000)["mentions"]
    assert [(it["text"], it["mark"]) for it in mentions] == [("Am Am", "right")] * 8_000

    # With this many other names, these take up to a second.
    for article in ["A " * 25_000, "Dros " * 10_000, "Y A. " * 10_000, "(" * 49_000 + "Holyhead"]:
        check_is_quick("proofreading/report", limit=10, article=article)
    for typed in ["a " * 100, "a (" * 66, "i " + "(" * 190 + "Holyhead"]:
        check_is_quick("finding/find", limit=10, typed=typed)

    # Every word of this search is different, and most places have it only in their last spelling.
    search = " ".join("19p" + chr(0x2190 + i) for i in range(200))
    assert timed("places/list", query={"search": search})["total"] == 2_000 + 20

# An entry with every part at its limit is removed and put back 200 times.
def check_putting_back():
    def longest(start):
        return (start + " " + "ŵ" * 80)[:80]

    tables = call("tables/rulebook")["tables"]
    words = ["".join(word) for word in itertools.product("abcdefghij", repeat=2)]
    entry = {
        "spelling": longest("Llanfair"),
        "area": longest("Môn"),
        "english": longest("Saint Mary"),
        "note": "ŵ" * 1_000,
        "never_changes": True,
        "table_exceptions": [{"table_id": it["id"], "form": longest("Lanfair")} for it in tables],
        "word_exceptions": [{"word": word, "lead": word, "form": longest(word)} for word in words],
        "avoided": [longest(f"Llanvair {i:02}") for i in range(20)],
    }
    listed = {"id": call("places/add", entry=entry)["id"], "entry": entry}
    for count in range(200):
        send = timed if count == 199 else call
        call("places/remove", seen=listed)
        removal = send("history/recent", before=None)["events"][0]
        assert removal["may_put_back"]
        unknown = send("places/put_back", id=listed["id"], removal_id=removal["id"])
        assert unknown == words

    assert call("places/one", id=listed["id"]) == listed
    events = timed("history/of_place", id=listed["id"])
    assert [it["is_put_back"] for it in events] == [True, False] * 200 + [False]
    check_is_quick("places/put_back", status=400, id=listed["id"], removal_id=events[-2]["id"])
    check_is_quick("places/put_back", status=404, id="a" * 100_000, removal_id="a" * 100_000)

with tempfile.TemporaryDirectory() as data, running(data):
    # The names that each step lists are still there for the later ones.
    sign_in()
    list_2000_names()
    check_searches()
    check_longest_articles()
    check_articles_of_capitals()
    list_namesakes()
    check_odd_characters()
    check_opening_marks()
    check_respelling_a_word_with_1000_exceptions()
    check_oversized_arguments()
    check_other_names()
    check_putting_back()
