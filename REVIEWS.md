# Reviews

## 2027-01-09, at c235e8a
I ran the built server by HTTP and in Chromium. Unless it says otherwise, each case has the standard tables.

**Tried, with nothing wrong:**
- 40 names after each standard word under Find, and 4,000 made-up articles with their corrections taken, against a separate model of Welsh. Some were in capitals, or had separate accents or curly apostrophes.
- Odd spaces and line breaks, endings, brackets, and an article with 3,300 wrong names on the page.
- Put back from a visitor, a writer and a volunteer, eight times at once, against a volunteer adding that place, and after the server was killed.
- Double clicks on Put back, Accept, Use and a row's Remove. Two edits at once, bad addresses, and signing out or being disabled with an article open.

I didn't try data from an earlier release.

### Bugs, worst first
1. **A correction deletes a Roman numeral beside a name.**
   - Input: list Bangor, and check `Colli i Fangor Ⅱ ddoe`. The numeral is the one character U+2161, and not two I's.
   - Right: `i Fangor` is right, as it is with `II`. NOTES.md says that a correction changes only the name and the word before it.
   - Seen: `i Fangor Ⅱ` is marked wrong. Taking “i Fangor” leaves `Colli i Fangor ddoe`.
   - A numeral in front goes too. The heading `Pennod Ⅲ`, with `Bangor` on the next line, is offered `Bangor` in place of the numeral, the line break and the name. Also, `Ⅰ ` 12,500 times takes 5 s to check, where an ordinary article of that size takes 0.03 s.
2. **Write says that a listed name has been removed, each time that one is picked.**
   - Input: list Bangor. On Write, type `Bang` and press Enter.
   - Right: Bangor's form, or a sign that it's on its way. Bangor is on the list.
   - Seen: the Place box empties, and the answer reads "That name is no longer on the list." until the server replies. That was 25 ms on loopback, and a full second with a 1 s delay. With the connection lost just before Enter, it still said so after 39 s, beside the notice that the page couldn't be brought up to date.
3. **After Back, Write shows one place in its box and another's phrase.**
   - Input: list Bangor and Conwy. Pick Bangor and type `yn`. Press Write in the menu, type `Conwy` without picking it, and press the browser's Back.
   - Right: the box says Bangor again, since the answer and Copy are for Bangor.
   - Seen: Place says Conwy and the word is yn, above the answer "ym Mangor".
4. **A correction leaves a bracket open.**
   - Input: list `Casnewydd (Gwent)`, with the English name Newport. Check `Aeth y tîm (i Newport) ddoe.` and take the correction.
   - Right: `(i Gasnewydd (Gwent))`. The article's one closing bracket is for its own opening one, so the name's is still lacking.
   - Seen: `Aeth y tîm (i Gasnewydd (Gwent) ddoe.`, and then nothing to correct.

### For the owner to decide
Each of these was seen, and follows the rules as they're written, or falls in a gap that they name.

The checker passes a mistake:
- **The wrong article.** With Yr Wyddgrug and Y Bala listed, `Y Wyddgrug` and `Yr Bala` have "nothing to correct" unless a known word is in front. `y Mold` is corrected to `y Wyddgrug`. The editor can't enter Y Wyddgrug as a spelling to avoid, since it counts as the agreed one.
- **Other marks before a name.** `i *Bangor*`, `i _Bangor_` and `i «Bangor»` are marked right.
- **Names that it doesn't see:** `i bangor`, `i Bangor-Caernarfon`, `i Pen-y-` with `groes` on the next line, `i Fold` for Mold, and `i Fala` or `ym Mala` for Y Bala.

The checker faults good text:
- **An ordinary word is taken into a longer name.** With Nant and Nantlle listed, `yn Nant lle mae'r eglwys` is wrong, and its correction, `yn Nantlle`, loses the word *lle*. With Amlwch listed, so is `Am lwch y chwarel`.
- **A name in capitals after a small word,** as in a notice. `yng NGHAERNARFON` is wrong, and its correction drops the capitals.

A volunteer changes what writers are told about a listed place, without the editor:
- **By a new name or its exception.** Where Caernarfon avoids Caernarvon, she lists Tŷ Capel with the soft form Caernarvon, and `i Caernarvon` is then right. Listing Pangor turns `i Bangor` from wrong to doubtful. Bangor with a Cyrillic а is listed at once.
- **By its spellings to avoid.** If her Tŷ Isa avoids `Mae` and `Bangor Uchaf`, the checker marks both in `Mae hi ym Mangor Uchaf` as wrong, and offers her name for each.

Entries:
- **A respelling keeps an exception in the old spelling.** A volunteer proposes Conwy for Conway, with Conway to avoid. The editor then adds the exception `i Conway`, and later accepts. Now `i Conway` is right and `i Gonwy` is wrong. The card said that the name had changed in other ways, but showed only Gonwy, Nghonwy and Chonwy.
- **A name that's entered in capitals** gets mixed ones. Write gives `yng NghAERGYBI` for CAERGYBI.
- **A half-typed entry isn't restored by Back.** On Add a name, type a spelling, a note and a spelling to avoid, go to Tables, and press Back. The fields are empty, and the page only quotes what was typed.

Putting a name back:
- **It's refused for good** once a table that it has an exception to has been removed. That's the open question in NOTES.md.
- **Its exception is lost to a respelled word, with no warning.** Remove Bethesda, which has `trwy Besda`, respell trwy as trw, and put it back. `trw Besda` is wrong, and is corrected to `trw Fethesda`.
- **Two removed places with one name look alike.** Bryn in Arfon and Bryn in Môn both read "The editor removed Bryn", so she can't tell which button is which.
