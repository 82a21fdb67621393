# Reviews

## 2027-01-09, at c235e8a
I ran the built server by HTTP and in Chromium. Unless it says otherwise, each case has the standard tables.

**Tried, with nothing wrong:**
- 40 names after each standard word under Find, and 4,000 made-up articles with their corrections taken, against a separate model of Welsh. Some were in capitals, or had separate accents or curly apostrophes.
- Odd spaces and line breaks, endings, brackets, and an article with 3,300 wrong names on the page.
- Put back from a visitor, a writer and a volunteer, eight times at once, against a volunteer adding that place, and after the server was killed.
- Double clicks on Put back, Accept, Use and a row's Remove. Two edits at once, bad addresses, and signing out or being disabled with an article open.

I didn't try data from an earlier release.

### Bugs, worst first
1. **A correction deletes a Roman numeral beside a name.**
   - Input: list Bangor, and check `Colli i Fangor Ⅱ ddoe`. The numeral is the one character U+2161, and not two I's.
   - Right: `i Fangor` is right, as it is with `II`. NOTES.md says that a correction changes only the name and the word before it.
   - Seen: `i Fangor Ⅱ` is marked wrong. Taking “i Fangor” leaves `Colli i Fangor ddoe`.
   - A numeral in front goes too. The heading `Pennod Ⅲ`, with `Bangor` on the next line, is offered `Bangor` in place of the numeral, the line break and the name. Also, `Ⅰ ` 12,500 times takes 5 s to check, where an ordinary article of that size takes 0.03 s.
2. **Write says that a listed name has been removed, each time that one is picked.**
   - Input: list Bangor. On Write, type `Bang` and press Enter.
   - Right: Bangor's form, or a sign that it's on its way. Bangor is on the list.
   - Seen: the Place box empties, and the answer reads "That name is no longer on the list." until the server replies. That was 25 ms on loopback, and a full second with a 1 s delay. With the connection lost just before Enter, it still said so after 39 s, beside the notice that the page couldn't be brought up to date.
3. **After Back, Write shows one place in its box and another's phrase.**
   - Input: list Bangor and Conwy. Pick Bangor and type `yn`. Press Write in the menu, type `Conwy` without picking it, and press the browser's Back.
   - Right: the box says Bangor again, since the answer and Copy are for Bangor.
   - Seen: Place says Conwy and the word is yn, above the answer "ym Mangor".
4. **A correction leaves a bracket open.**
   - Input: list `Casnewydd (Gwent)`, with the English name Newport. Check `Aeth y tîm (i Newport) ddoe.` and take the correction.
   - Right: `(i Gasnewydd (Gwent))`. The article's one closing bracket is for its own opening one, so the name's is still lacking.
   - Seen: `Aeth y tîm (i Gasnewydd (Gwent) ddoe.`, and then nothing to correct.

### For the owner to decide
Each of these was seen, and follows the rules as they're written, or falls in a gap that they name.

The checker passes a mistake:
- **The wrong article.** With Yr Wyddgrug and Y Bala listed, `Y Wyddgrug` and `Yr Bala` have "nothing to correct" unless a known word is in front. `y Mold` is corrected to `y Wyddgrug`. The editor can't enter Y Wyddgrug as a spelling to avoid, since it counts as the agreed one.
- **Other marks before a name.** `i *Bangor*`, `i _Bangor_` and `i «Bangor»` are marked right.
- **Names that it doesn't see:** `i bangor`, `i Bangor-Caernarfon`, `i Pen-y-` with `groes` on the next line, `i Fold` for Mold, and `i Fala` or `ym Mala` for Y Bala.

The checker faults good text:
- **An ordinary word is taken into a longer name.** With Nant and Nantlle listed, `yn Nant lle mae'r eglwys` is wrong, and its correction, `yn Nantlle`, loses the word *lle*. With Amlwch listed, so is `Am lwch y chwarel`.
- **A name in capitals after a small word,** as in a notice. `yng NGHAERNARFON` is wrong, and its correction drops the capitals.

A volunteer changes what writers are told about a listed place, without the editor:
- **By a new name or its exception.** Where Caernarfon avoids Caernarvon, she lists Tŷ Capel with the soft form Caernarvon, and `i Caernarvon` is then right. Listing Pangor turns `i Bangor` from wrong to doubtful. Bangor with a Cyrillic а is listed at once.
- **By its spellings to avoid.** If her Tŷ Isa avoids `Mae` and `Bangor Uchaf`, the checker marks both in `Mae hi ym Mangor Uchaf` as wrong, and offers her name for each.

Entries:
- **A respelling keeps an exception in the old spelling.** A volunteer proposes Conwy for Conway, with Conway to avoid. The editor then adds the exception `i Conway`, and later accepts. Now `i Conway` is right and `i Gonwy` is wrong. The card said that the name had changed in other ways, but showed only Gonwy, Nghonwy and Chonwy.
- **A name that's entered in capitals** gets mixed ones. Write gives `yng NghAERGYBI` for CAERGYBI.
- **A half-typed entry isn't restored by Back.** On Add a name, type a spelling, a note and a spelling to avoid, go to Tables, and press Back. The fields are empty, and the page only quotes what was typed.

Putting a name back:
- **It's refused for good** once a table that it has an exception to has been removed. That's the open question in NOTES.md.
- **Its exception is lost to a respelled word, with no warning.** Remove Bethesda, which has `trwy Besda`, respell trwy as trw, and put it back. `trw Besda` is wrong, and is corrected to `trw Fethesda`.
- **Two removed places with one name look alike.** Bryn in Arfon and Bryn in Môn both read "The editor removed Bryn", so she can't tell which button is which.

## 2027-01-09, a second review, at 6f47c09
The code is the same as for the review above, so its four bugs still stand. I looked where it didn't, again by HTTP and in Chromium, with the standard tables.

**Tried, with nothing wrong:**
- Upgrading from four earlier releases (f07d495, 6d86dc4, b17b933 and 78a5dc6), each killed with proposals waiting and a form half typed. I then saved that form, put back a name that the old release had removed, accepted the old proposals and restarted.
- The forms for tables, words and proposals: Cancel, a reload, a duplicate row, and two people changing one record. The list's pages, order and filter, and older pages of the history.
- Inviting or joining with an address that's in use, being demoted in the middle of a proposal, and restarting with another ADMIN_EMAIL. Signing in and Copy over plain HTTP, as on a local network.
- 20,000 names, where no query took a second, and 87,000 calls with random names, words and articles in odd Unicode, where none panicked or lost text.

I didn't try a backup, since this copy of Stet can't run `stet deploy docker`, nor a clock that goes back.

### Bugs, worst first
1. **The checker loses a word that begins a sentence, if a listed name has a form like it.**
   - Input: list Bangor and Gam, whose soft form is Am. Check `Am Fangor y soniodd. Am Bangor y soniodd.`
   - Right: `Am Fangor` is right and `Am Bangor` is wrong, as they are until Gam is listed. *Am Fangor* is the Write screen's phrase, which NOTES.md says is always right in an article.
   - Seen: in the good sentence, `Am` and `Fangor` are each doubtful, and are offered “Gam” and “Bangor”. In the bad one, `Bangor` is marked right.
   - Listing Cân does the same to `Gan Fangor`, and marks `Gan` wrong. A volunteer can list either name without the editor. If she lists Yn and I, then `Yn Bangor. I Bangor` is all marked right.
2. **On Write, a whole name and a quick Enter pick another place.**
   - Input: list Aberporth, Porth, and eleven names that sort between them. On Write, with the word `yn` and replies delayed by 400 ms, type `Porth` at 90 ms a key, and press Enter.
   - Right: Porth and "ym Mhorth", as with no delay, or else nothing until the reply comes. NOTES.md has the picker offer the typed name first.
   - Seen: the box changes to Aberporth, and the answer is "yn Aberporth". Both stay after the reply has come. With the name pasted and Enter pressed at once, a delay of 100 ms was enough.
3. **The picker doesn't offer a name that's typed without its Y, or with one.**
   - Input: list Y Waun, Waunfawr and nine more that begin with Waun, such as Waun Goch and Waun Hir. On Write, type `Waun`.
   - Right: Y Waun is offered, and first. NOTES.md says that a leading Y makes no difference to a name, and that the picker offers every place that has the typed name.
   - Seen: the ten others are offered, and Y Waun isn't.
   - The other way round, with Bala listed, `Y Bala` gets "No listed name matches". Yet a volunteer's Y Bala waits for the editor, because that name is already listed.
4. **Find says that no name has a form before it has looked.**
   - Input: list Bangor. Open Find, and paste `ym Mangor`.
   - Right: Bangor, or a sign that the answer is on its way.
   - Seen: "No listed name has this form." until the server replies, which is a flash on loopback. With the connection lost it stays, beside the notice that the page couldn't be brought up to date. This is like bug 2 of the review above, on another screen.
5. **A long name runs off a phone's screen.**
   - Input: list Llanfairpwllgwyngyllgogerychwyrndrobwllllantysiliogogogoch. As the editor, open its page in a window that's 375 pixels wide.
   - Right: the name wraps, as it does on Write and Find.
   - Seen: the page is 870 pixels wide, and Edit covers part of the heading. Its Edit screen is as wide, and under Check its card's text and Use button run off the edge.

### For the owner to decide
Each of these was seen, and follows the rules as they're written, or is something that they don't cover.

Who changed what:
- **A volunteer can pass for the editor.** She joins under the name "The editor", which is the first editor's, and the history then reads "The editor added Nefyn".
- **Nobody can change their name.** NOTES.md says that each person chooses their own, but the editor chooses it for anyone who's invited. Every editor from ADMIN_EMAIL is "The editor".
- **A respelling can make a second entry with no warning.** A volunteer lists Tŷ Isa, and proposes respelling it as Bangor, never changing. Unlike a new entry's card, this one doesn't say that Bangor is already listed. Once it's accepted, `i Bangor` is only doubtful.

A listed name isn't found:
- **After a word that isn't in the tables.** Find invites "the word before it", but `Sir Fôn` and `Ynys Môn` show nothing for Môn, not even a near miss. Nor does `ym-Mangor` for Bangor, though the page says that hyphens make no difference.
- **By its English name, if that's also an area.** Where Môn is Anglesey in English, and ten places that sort before it are in Anglesey, the picker leaves Môn out.
- **By a word's exception, in the list's search.** `Besda` doesn't find Bethesda there, though it does under Find.

A wrong form is given or passed:
- **A Y with a hyphen** counts as an article in deciding whether a name is listed, but not in its forms. For Y-Ffôr, Write gives `i Y-Ffôr`, and the checker doesn't see `i'r Ffôr`.
- **A mistyped apostrophe hides the word.** In `i‘r Bangor`, with an opening quotation mark, Bangor is marked right. `i'r Bangor` is wrong.

On the page:
- **Tab doesn't pick a name.** Type `Bangor` on Write, press Tab and type `i`. Both boxes are filled in, and the answer still says "Pick a place".
- **A double click removes two of a word's spellings** in a short window (375 by 450). In the dialog for *yn*, both *ym* and *yng* go, though nothing is saved until Save.
