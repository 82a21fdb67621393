# Notes

## Open questions
There are none.

## Rules that must always hold
Who may do what:
- A visitor sees nothing of the list. A writer can read the names, the tables and the history, and changes nothing.
- A volunteer can also add a name, propose a correction or a removal, read the proposals, and withdraw their own.
- Only the editor changes the tables or their words, changes, removes or puts back a name, and accepts or declines a proposal.
- Only the editor gives out roles, and sees other people's email addresses.

Forms:
- A name's own exception always beats the table.
- A two-letter beginning is matched before a single letter, even when it stays unchanged.
- A search for a form, by itself or after a known word, shows every listed name that could have produced it.
- An ending never hides a listed name from a search or from the article checker.
- A phrase that Write gives is right for that place under Find. If the name has a capital, it's right in an article too, even at the start of a sentence and whatever other names are listed, except in two cases where the word is taken for a name:
  - The word is like a form of a listed name, and has a known word in front of it. So with Gam listed, "i Am Fangor" leaves Fangor doubtful.
  - A longer listed name begins with the word. So with Tros y Bala listed, "Dros y Bala" is taken for that place.
- Text that's only a place's other name, and no listed name's form, is never called right.
- Taking a correction changes only the text that's marked as that name and the word before it.
- An opening mark, as it's defined below, never makes a wrong phrase pass as right.
- No screen says that a name isn't listed unless the server has said so.

Proposals:
- A volunteer's correction changes nothing that a writer sees until the editor accepts it.
- A proposal belongs to the account that made it, is never reworded, and is settled only once.
- Accepting a proposal never undoes a change that was made after it was proposed, even a change back.

The list:
- No name is listed twice for the same place.
- Without the editor, a volunteer never lists a name that's the same as a listed name, or as a listed place's other name.
- Every change to a name is in its history, which says what really changed, and is never rewritten.
- A table isn't removed while a word or a listed name's exception uses it.
- A name that's put back is exactly as it was when it was removed, and no other name or proposal changes.

## Other rules
Terms:
- Two names are *the same* if they differ only in capitals, accents, spaces, punctuation and a leading Y or Yr. A numeral such as Ⅱ counts as a letter does, so Pont Ⅱ isn't Pont.
- A place's *other names* are its spellings to avoid and its English name, unless that's the same as the agreed spelling or one of those, or has no letter or digit.
- A *known word* is any spelling of a word in the tables, or in that name's exceptions. Words keep their accents, since a and â differ.
- An *ending* is an apostrophe, straight or curly, and then r, n, i, u, m, w, ch or th, in either case, at the very end of a word.
- An *opening mark* is an opening quotation mark (single or double, straight or curly), an apostrophe, or a round or square bracket, that stands directly before a name or its Y. An apostrophe that the form itself begins with, as in 'Rallt, isn't one.

Tables and words:
- A table has up to 100 rows, and a word up to 10 other spellings. The standard tables can only be loaded while there are no tables or words.
- A word triggers one table at most, so that a writer always gets one answer. "Yn" is entered in its sense of "in".
- A Welsh double letter (ch, dd, ff, ng, ll, ph, rh or th) with no row in a table stays unchanged, so the row for c never reaches Chwilog. A row can't have an accented letter and doesn't match one, so a row for w passes over Ŵyr.
- A table never changes a Y or Yr that's a name's first word. That merges with the word before it where the editor has said how (i'r Bala). Otherwise it loses its capital (yn y Bala), and the word has any spelling that the editor gave it before y. What a row makes is never taken for a Y or Yr, so Gyr Ddu gives i Yr Ddu.
- A word can't be respelled while a listed name has an exception for it. The refusal says how many do, and names the first five in the list's order. A removed name holds up no change to the tables, and nor does a waiting proposal.

Entries:
- A name has exceptions for up to 100 words. One for a word beats one for a table, which beats "never changes". A word's exception is written exactly as it was agreed, and applies even if the word isn't in the tables.
- A name has up to 20 spellings to avoid, each limited like an agreed spelling, and none the same as another or as the agreed one. They show in the order entered on the name's page, on its cards under Find and Proposals, and in its history, even on the line that adds it.
- When a name is respelled, in an edit or a proposal, the form offers to add the old spelling to those, where that's allowed.
- An entry with the name and the area of a listed one is refused, and makes no proposal. There the Y or Yr counts, so Bala beside Y Bala is another place.
- A volunteer whose new entry has to wait is told whether that's for a listed name or for an other name. Any other new entry is listed at once. The history says who added it, and who proposed it.
- Names sort by the Welsh alphabet, without their Y or Yr. Ng sorts as an n and a g, and letters in different words are never a double letter.

Proposals:
- A new entry's card shows all of it, and while it waits, the places that have that name, or have it as an other name. If those change while the editor is deciding, Accept has to be pressed again.
- A proposal that can't be accepted says why, and waits until it's declined or withdrawn. That happens when:
  - A part that it changes has been changed another way, or changed and changed back, unless it now has just what was asked for. All of a name's exceptions count as one part, and so do all of its spellings to avoid.
  - It changes the exceptions, and the name would be spelled otherwise than in the proposal.
  - Its name has been removed, even if it was then put back.
  - It's a removal, and the entry has been changed since, even if that was undone.
  - It's a new entry, and that place has been listed since, even if it was then respelled or removed.
  - The entry that it would make breaks one of the rules on entries.
- Recently settled shows the 50 proposals that were settled last, with the latest first.

Putting a name back:
- Under Recent changes, the editor has a "Put back" button on a name's latest removal while it's off the list, however it was removed and however long ago. The name returns to its old address, and its history gains one line, which names the editor and no proposer.
- A refusal gives its reason. A removal is undone only once, even if the name has been removed again.
- If any of its exceptions is for a word that isn't then in the tables, the editor gets a notice that names the place and each such word. Being only another word's changed spelling, as ym is, doesn't count as being in them. The notice has a button to edit the name, and stays until she dismisses it or leaves the screen.

Searching:
- Find, the picker and the list's search ignore capitals, accents, spaces and punctuation in a name. With an ending, they match the form alone as well as the whole text, and Find says the same as it would without the ending, near misses included.
- Find has three groups, and shows a place only in the first that it fits:
  1. The names that have the form.
  2. The places that the text is an other name of. Each says which name matched, and gives the paper's phrase after a known word.
  3. Up to eight near misses. These are the names that only an exception keeps from having the form, and if no listed name has it, the names that contain it or are one slip away.
- Find and the checker look for a spelling to avoid as entered, and as each table would change it, whatever the place's exceptions. If a text fits a place both ways, it's taken as entered.
- Find and the checker read a known word past opening marks.
- The picker and the list's search match spellings to avoid and English names too. A search of the list is refused if it's over 1,000 characters, with its filter and its order.
- Until the server has answered for what's now picked or typed, Write and Find say that they're waiting, and show no earlier answer. A name that has just been picked stays in Write's box. The list of names keeps its earlier rows, and says that it's waiting if there were none.

Write:
- The picker offers every place whose name has been typed in full, with any Y or Yr as it's listed, in the order of their areas. The closest others follow, up to ten in all. With an ending, the whole text's names come before the form's.
- The offers are for the text in the box, even if that's the name that was picked. Until they've come, Enter picks nothing and the text stays. Earlier offers that still fit are shown meanwhile, and can be clicked.
- A changed word, such as "yng" or "i'r", gets the answer for the word that it comes from, unless the name has an exception for that very spelling. A spelling that only the name's exception has gets that exception. After a word that isn't known, the name is shown as it's listed, with a warning.

Reading an article:
- A name or a word reaches over punctuation only where that's its own, as in Capel St. Ioan or 'da, and never over a blank line. A letter, a digit, a numeral or a loose accent that isn't the name's own is a word like any other, so "i Fangor Ⅱ" is marked as "i Fangor II" is.
- A name doesn't take its last letters from an ending or from one of the paper's words, unless it's listed with them apart, as Hendre'r is. "Môn a" is never Mona, and "Cae'r" is never Caer, though Find shows both. A name with an ending is marked as it would be without it.
- Where names overlap, the checker reads from the left, and takes the longest that begins at each word, such as Pentre'r Felin. It decides in this order:
  1. An other name is taken if it's longer than any listed name that begins there, unless it gives way. It gives way if it's only the word in front of another name, or if a longer listed name begins inside it. It also gives way to a right phrase, unless it has all of that phrase's name and reaches beyond the phrase, as Menai Bridge does in "ger Menai Bridge".
  2. A listed name is passed over if it's only a misspelling of a right phrase. With both listed, "Ar Fôn" is Môn and not Arfon, but "Ar Fon" is offered only as Arfon.
  3. It's also passed over if a longer other name begins after its Y or Yr, and doesn't give way. Otherwise it's taken.
  4. What's taken is still no name if it's a known word directly before another name, even past a Y or an opening mark. So "Am Fangor" is Bangor's phrase though Gam is listed, and "Am y Bala" is Y Bala's though Amy is. With a known word in front of it, it stays a name, unless the two make up a longer word in a right phrase.
- If places share a form, each is checked against the longest word in front that's known for it.

Marks and corrections:
- A name is doubtful if it has changed with no known word before it, or is right for one listed place and wrong for another.
- A spelling to avoid is wrong, and an English name is doubtful. Places that share one are all offered, and the text is wrong only if it's wrong for each.
- Past an opening mark, a phrase that would be right without it is right. Any other is doubtful, and the paper's phrase is shown with no correction to take.
- After a known word, an other name's correction is Write's phrase. Otherwise it's the agreed spelling, or the name's own form under the first table that changed the text. There it has no Y or Yr after y, yr or 'r, even across a line break or an opening mark.
- A correction keeps the ending as it was typed, a line break or a tab between the word and the name, and a word that only another place's exception has. Inside the name, it has the listed spaces.
- A correction replaces an other name's own closing bracket, as in Newport (Gwent), and no other punctuation around it. If the name begins or ends with a mark, as Pentre' does, that's added only where the same mark isn't already beside it.
- An article stays in its browser tab, with the corrections that were taken, until the tab is closed or the writer signs out.

People:
- Someone who joins chooses their own name, and the editor chooses it for someone she invites. Two people may share a name, and the history and the proposals show nothing else about them.
- The page is in English.
