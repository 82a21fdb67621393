# Treiglo

In Welsh, a name's first letters can change after certain words, so "in Caernarfon" is *yng Nghaernarfon*. Treiglo is a web app that keeps a community paper's list of local place names. It tells a writer which form to use, and which place a form comes from. Its name is Welsh for "to mutate".

People sign in with one of three roles:
- **A writer** gets the right phrase on Write, traces a form to its names under Find, and has a whole article's names checked under Check. Find and the checker also know a place's *other names*, which are its English name and its spellings to avoid.
- **A volunteer** can also add names and propose corrections. Her new entry waits for the editor if a listed place has that name, or has it as an other name.
- **The editor** keeps the tables of letter changes and the words that trigger them. She also decides proposals, changes, removes and puts back names, and gives out roles.

## Try it
You need Stet, and Node 22.15 or later. Run this in the project's folder:

    ADMIN_EMAIL=you@example.com ADMIN_PASSWORD=a-long-password stet run --watch

1. Open http://127.0.0.1:8081, and sign in with that address and password. You're now the editor of an empty paper.
2. Go to **Tables**, and press **Load the standard tables**.
3. Go to **Names**, and press **Add a name**. Type `Caernarfon` as the **Agreed spelling**, and press **Add to the list**.
4. Go to **Write**. Type `Caer` under **Place**, and click Caernarfon. Then type `yn` under **Word before it**. The answer is:

   > yng Nghaernarfon
   >
   > “yn” triggers the Nasal table, where C becomes Ngh.

5. Go to **Find**, and type `yng Nghaernarfon`. It shows a card for Caernarfon, which says:

   > yng Nghaernarfon is right for this name.

Anyone else can join as a writer, with a code that's mailed to them. While you're trying it, `stet run` prints that mail. You can then make them a volunteer under **People**. Editors can demote or disable each other.

## What's proved, and what's only tested
A proof covers every input, and a test covers only those that it tries. The proofs are about calls that return, and they trust Stet's libraries. These commands run them all:

    stet prove --thorough
    stet test --thorough --scripts

**Saved data.** These rules are proved for every change, and the server also checks them at each save:
- Only the editor changes the tables, or changes, removes or puts back a name. Only she lists a name a second time, or lists a place's other name as a name. A writer can't change the list.
- A proposal is never reworded, and is settled at most once, by the editor or by its author's withdrawing it. It changes the list only when it's accepted, and then only as it asks, without undoing any later change.
- A name is put back as it was when it was last removed, and no other name or proposal changes.
- Every change to a name is recorded truthfully in its history, which is never rewritten.
- A word is entered once. A table can't be removed, nor a word respelled, while a listed name has an exception for it. Every table that a word or a listed name uses exists.
- A name has at most 20 spellings to avoid, which differ from each other and from the agreed one.

These rely on three things that are only tested: which spellings count as the same name, that the store's indexes are complete, and that its ids tell which change came first. It's also only tested that a valid request is accepted and saves what was typed, and that a proposal or a put-back that has been overtaken is refused. That no name is listed twice for one place, and that only the editor sets someone else's name, are checked at each save but aren't proved.

**Forms.** It's proved that a name's own exception beats the table, and that a two-letter beginning is matched before a single letter, even when it stays. A row replaces just the beginning of a longer name, and the word in front has the spelling that the editor gave for the result. Recognizing a name's Y or Yr is only tested.

**Find.** It's proved that any form that a name takes finds that name, whether it's typed alone, with an ending such as *'r*, or after its known word if that begins with a letter. Every name that's said to have the form does have it, and an other name shows its place. Whether Find calls a phrase right is only tested, and so are the near misses, the order, and how capitals, accents and punctuation are ignored.

**The picker.** It's proved that the server offers every place whose name has been typed in full, with any Y as it's listed. Its other offers are only tested.

**The checker.** It's proved that a report has the whole article, and that a correction replaces only one marked stretch. That stretch has the letters and digits of a listed name or an other name, after nothing but a known word and any opening marks. Text that's taken for an other name is never called right. It's only tested that every name is found, that the right one is taken where two overlap, and that the marks and corrections are right. So no proof stops `i Bangor` from passing.

**Privacy.** It's proved that no proposal makes a difference to what a writer's queries return, apart from the change that an accepted one makes. The proof covers those in src/privacy.stet, which today is all that read the saved data, and not their timing. That a visitor sees nothing, and that only the editor sees email addresses, are only tested.

Everything else is only tested, including the screens, the standard tables and the accounts. The tests compare the program with plain models on generated papers and requests, and they include lost replies, races and crashes. test/large_list.py times the built server with thousands of names. test/check_cost.py fails if checking an article takes more instructions than its budget. It needs `--thorough`, valgrind and x86-64, and skips itself without them.

## Limits
The checker misses some mistakes:
- It doesn't see `i bangor` with no capital, `i Bangor-Caernarfon`, or a name that's broken over a line at its hyphen.
- It doesn't see a changed English name (`i Fold` for Mold), or a changed name that should have a Y (`i Fala`).
- With no known word in front, it passes the wrong Y or Yr, as in `Y Wyddgrug`, and it corrects `y Mold` to `y Wyddgrug`. Nor can Y Wyddgrug be entered as a spelling to avoid.
- It reads a word past an opening quotation mark or bracket, but past no other punctuation. So it passes `i *Bangor*`, `i «Bangor»` and the mistyped `i‘r Bangor`.

The checker reads the whole list for each article, so it runs out of memory at about 14,000 names that each have 20 long spellings to avoid.

Some forms and corrections are wrong:
- Correcting `(i Newport)` to Casnewydd (Gwent) leaves a bracket open.
- An ordinary word can be joined to a name, so with Nantlle listed, `yn Nant lle` is corrected to `yn Nantlle`.
- Mixed capitals are handled poorly. `yng NGHAERNARFON` is marked wrong, and a name that's entered as CAERGYBI becomes `yng NghAERGYBI`.
- A Y with a hyphen is treated as part of the name, so Write gives `i Y-Ffôr`, and the checker doesn't see `i'r Ffôr`.
- A word can be taken for a listed name, so with Gam listed, `i Am Fangor` leaves Fangor doubtful.

A search can miss a listed name:
- Find shows nothing after a word that it doesn't know (`Sir Fôn`), or one that's joined by a hyphen (`ym-Mangor`).
- The picker can miss a name that's typed with or without its Y, or by an English name that's also other places' area.
- The list's search doesn't find a word's exception, such as Besda for Bethesda. It and the picker find a spelling to avoid only as it was entered.

A volunteer can change how a listed place is marked, without the editor:
- Her new name is listed at once even if it, or one of its exceptions, shares a form with another place's name or other name. Listing Pangor turns `i Bangor` from wrong to doubtful.
- Her new entry's other names count at once, so if it avoids `Mae`, that word is marked wrong.
- A look-alike letter, such as a Cyrillic а in Bangor, makes a name count as new.

The editor isn't told everything:
- Anyone can call herself "The editor", which is also the name of each editor that ADMIN_EMAIL adds. Nobody can change their name later.
- A respelling's card doesn't warn of a namesake, or of an exception that has since been added in the old spelling.
- Two removed places with one name look alike under Recent changes.
- A name can't be put back while another entry has its name and area, or ever again once a table that it has an exception to has been removed.
- If a word was respelled while a name was off the list, the name's exception comes back for the old spelling. There's no notice if that spelling has since been entered as another word.

The page has some faults:
- On Write, Tab picks nothing. After Back, the box and the answer can be for different places.
- Back doesn't restore a half-typed entry.
- A very long name runs off a phone's screen.
- In a short window, a double click can remove two of a word's spellings.

## The code
share/ has the grammar, src/ is the server, and site/ is the page. NOTES.md has the detailed rules, and AGENTS.md says where to start reading.

The page uses Stet's look, data table, combobox, tabs, dialogs and toasts. The picker puts the combobox's list under a field of its own, so that Enter picks nothing before the server has replied. The page doesn't use extra/diff_view, since a proposal changes only a few short fields. Nor is a table of letter changes a data table, since its rows aren't sorted and are saved together.

## Putting it online
Stet's pages are experimental, and `stet doc KNOWN.pages` lists their known bugs.

For a hosting service, run `stet release --verify --target x86_64-linux-gnu` and then `stet deploy docker`, which adds a Dockerfile and out/backup. Ship everything in out/, and give it these settings. `stet doc DEPLOY BACKUPS` has the rest.
- HOST=0.0.0.0 serves other machines, and PORT is 8080 by default. HOSTS lists the names that people call it by, separated by commas, such as notes.example.com or a router's nas.lan or nas.fritz.box. The server refuses any other, apart from an address or a local name such as localhost.
- STET_BEHIND_PROXY=https says that a proxy in front of it handles TLS. With no proxy, as on a local network, set it to `none`. Passwords and cookies then travel unencrypted.
- DATA is the folder that it saves in, which has to be on a disk that lasts. After the first start, set DATA_THERE=1, so that it won't start empty if that disk is missing. Back it up with `out/backup --from FOLDER --to NEW_FOLDER`, and never with cp.
- ADMIN_EMAIL and ADMIN_PASSWORD add an editor, and without them a new server has none. Use an address that's yours, since its mail can reset the password. If no editor can sign in, a new address adds another.
- SMTP is the mail relay's HOST:PORT, and SMTP_LOGIN is user:password@HOST if it needs a login. MAIL_FROM is the sender's address, and SITE_URL is where a mail's links lead.

A release from before spellings to avoid can't open data that this one has saved. Nor can one that ignores numerals such as Ⅱ, once a name or a word depends on one. So take a backup before you upgrade.
