# Notes

## Open questions
- **Should a phrase from the Write screen be right even where its word is taken for a name?** Today it isn't, in the two cases where the owner said to take the name. After a known word, the word stays a name, so with Gam listed, "i Am Fangor" leaves Fangor doubtful. And a longer listed name is taken, so with Tros y Bala listed, "Dros y Bala" is doubtful for that place.

## Rules that must always hold
Who may do what:
- A visitor sees nothing of the list.
- A writer can read the names, the tables and the history, and changes nothing.
- A volunteer can also add a name, propose a correction or a removal, read the proposals, and withdraw their own.
- Only the editor changes the tables, or the words that trigger them.
- Only the editor changes or removes a name that's listed, and only the editor accepts or declines a proposal.
- Only the editor puts a name back.
- Only the editor gives out roles, and sees other people's email addresses.

Forms:
- A name's own exception always beats the table.
- A two-letter beginning is matched before a single letter, even when it stays unchanged.
- A search for a form shows every listed name that could have produced it.
- An ending never hides a listed name from a search or from the article checker.
- A phrase that the Write screen gives is right for that place under Find, and in an article, even at the start of a sentence, whatever other names are listed. The open question has the two exceptions.
- Text that's only a place's other name is never called right.
- Taking a correction in an article changes only that name and the word before it.
- Opening a quotation or a bracket never makes a wrong phrase pass as right. That means just the marks that are listed below, directly before the name.
- No screen says that a name isn't listed unless the server has said so.

Corrections:
- A volunteer's correction changes nothing that a writer sees until the editor accepts it.
- Nobody proposes in someone else's name, a proposal is never reworded, and it's settled only once.
- Accepting a proposal never undoes a change that was made after it was proposed, even a change back.
- Every change to a name is in its history, which says what really changed, and is never rewritten.

The list:
- No name is listed twice for the same place.
- A volunteer never gets a second entry for a listed name onto the list without the editor.
- A volunteer never gets a listed place's other name listed as a name without the editor.
- A table isn't removed while a word or an exception uses it.
- A name that's put back is exactly as it was when it was removed.
- Putting a name back changes no other name.

## Other rules
- Two names are the same if they differ only in capitals, accents, spaces, punctuation and a leading Y or Yr. A numeral such as Ⅱ counts as a letter does, so Pont Ⅱ isn't Pont.
- A volunteer's new entry becomes a proposal if its name is the same as a listed name, or as a listed place's other name, and she's told which. Any other new entry is listed at once, whatever its own other names are, and so are the editor's. The history says who added it, and who proposed it.
- An entry with the name and the area of a listed one is refused, and makes no proposal. There the Y or Yr counts, so Bala beside Y Bala is another place.
- A new entry's card shows all of it, and while it waits, the places that have that name, or have it as an other name. If those change while the editor is deciding, Accept has to be pressed again.
- A new entry can't be accepted if that place has been listed since it was proposed, even if it was then respelled or removed.
- Anyone who joins may read the list, as a writer. The editor decides who is a volunteer.
- Two people may share a name. Each chooses their own, and the history and the proposals show nothing else.
- A word triggers one table at most, so that a writer always gets one answer. "Yn" is entered in its sense of "in".
- A Welsh double letter (ch, dd, ff, ng, ll, ph, rh or th) with no row in a table stays unchanged. The row for c never reaches Chwilog.
- A row doesn't match an accented letter, and can't have one. So a row for w passes over Ŵyr.
- Among a name's exceptions, one for a word beats one for a table, which beats "never changes".
- A word's exception is written exactly as it was agreed, and still applies if the editor removes the word.
- A word can't be respelled while a listed name has an exception for it. The refusal says how many do, and names the first five in the list's order. Its other details can still be edited, and a waiting proposal's exception doesn't count.
- After a word that isn't in the tables, the name is shown as it's listed, with a warning.
- A writer who types a changed word, such as "yng" or "i'r", gets the answer for the word that it comes from, unless the name has an exception for that very spelling. A spelling that only the name's exception has gets that exception.
- The Y or Yr of a name merges with the word before it where the editor has said how (i'r Bala), and otherwise loses its capital (yn y Bala). The word then has any spelling that the editor gave it before y.
- A table never changes the Y or Yr of a name, even if it has a row for y. What a row makes is never taken for one, so Gyr Ddu gives i Yr Ddu.
- Searches ignore capitals, accents, spaces and punctuation, and so does the test of whether a name is already listed. Words keep their accents, since a and â differ.
- A search also lists, apart, names that only an exception keeps from having the form. If no listed name has the form, it offers names that contain it or are one slip away, even if the text is an other name. There are at most eight of these.
- An ending is an apostrophe, straight or curly, and then r, n, i, u, m, w, ch or th, in either case, at the very end of a word.
- A search for a form with an ending shows every name that the form alone would, near misses included, and says the same about the word before it. It also shows any name that the whole text fits.
- A search of the list is refused if it's over 1,000 characters, with its filter and its order.
- The picker offers every place that has the typed name, in the order of their areas, and then the closest others, up to ten in all.
- The picker's offers are for the text in its box, even if that's the name that was picked. Until they've come, Enter picks nothing and the text stays. Earlier offers that still fit are shown meanwhile, and can be clicked.
- Until the server has answered for what's now picked or typed, Write and Find say that they're waiting, and show no earlier answer. Write keeps the picked name in its box. The list of names keeps its earlier rows, and says that it's waiting if there were none.
- The search on the list of names, and the picker, allow for an ending too. The picker offers the whole text's names first, and then the form's.
- In an article, a name with an ending is marked as it would be without it, and a correction leaves the ending as it was typed. Where the text also fits a longer listed name, such as Pentre'r Felin, that one is taken.
- In an article, a name or a word reaches over punctuation only where that's its own, as in Capel St. Ioan or 'da, and never over a blank line. A name's leading apostrophe is its own only in a form that has one.
- But a known word is read past opening quotation marks (single or double, straight or curly) and round or square brackets that stand directly before the name or its Y. A curly apostrophe there counts as a straight one. If the phrase is right without them, it's right. Otherwise it's doubtful, and the paper's phrase is shown with no correction to take. Find reads past the same marks.
- In an article, a letter, a digit or a numeral that isn't the name's own is a word like any other, so "i Fangor Ⅱ" is marked as "i Fangor II" is. So is an accent that stands alone.
- A correction keeps a line break or a tab between the word and the name. Inside the name, it has the listed spaces.
- If a name begins or ends with punctuation, as Pentre' does, a correction adds that only where the article lacks it.
- Names sort by the Welsh alphabet, without their article. Ng sorts as an n and a g, and letters in different words are never a double letter.
- The article checker only looks at names that begin with a capital. It marks a name as doubtful if it has changed with no known word before it, or is right for one listed place and wrong for another.
- In an article, a right phrase isn't taken for a misspelling of another name. "Ar Fôn" is Môn, and not Arfon, if both are listed. A wrong one, such as "Ar Fon", is offered only as the longer name.
- In an article, a known word that's directly before a name or an other name is that name's word, even past a Y or an opening mark, and even if a listed name has a form like it. "Am Fangor" is Bangor's phrase though Gam is listed, and "Am y Bala" is Y Bala's though Amy is. The word is a name if it has a known word in front of it, or no name directly after it. A longer listed name that begins with it is still taken.
- In an article, a name doesn't take its last letters from an ending or from one of the paper's words, unless it's listed with them apart, as Hendre'r is. "Môn a" is never Mona, and "Cae'r" is never Caer. A search shows both.
- If places in an article share a form, each is checked against the longest word in front that's known for it. Its correction leaves alone a word that only another's exception has.
- A proposal can't be accepted once a part that it changes has been changed another way, or changed and changed back, or its name has been removed, even if it was then put back. A part that now has just what was asked for is no clash. All of a name's exceptions count as one part, and so do all of its spellings to avoid.
- A removal can't be accepted after any later change to the entry, even one that was undone.
- A proposal that changes the exceptions can't be accepted if the name would then be spelled otherwise than in the proposal.
- A proposal that can't be accepted says why, and waits until it's declined or withdrawn.
- An article stays in its browser tab, with the corrections that were taken, until the tab is closed or the writer signs out.
- The 50 proposals that were settled last are shown.
- The standard tables can only be loaded while there are no tables or words.
- The page is in English.

Spellings to avoid, and English names:
- An entry has up to 20 spellings to avoid, each limited like an agreed spelling. None is the same as another, or as the agreed spelling. A proposal that would now break this can't be accepted.
- They keep the order that they were entered in, and show on the name's page, on its cards under Find and Proposals, and in its history, even on the line that adds it.
- When a name is respelled, in an edit or a proposal, the form offers to add the old spelling, where that's allowed. Nothing is added unasked.
- A place's other names are its spellings to avoid and its English name, unless that's the same as the agreed spelling or one of those, or has no letter or digit.
- A spelling to avoid is looked for as entered, and as each table would change it, whatever the place's exceptions. An English name is looked for only as entered. If a text fits a place both ways, it's taken as entered.
- In an article, a spelling to avoid is wrong and an English name is doubtful. Places that share one are all offered, and the text is wrong only if it's wrong for each. Past an opening mark it's doubtful, with no correction.
- After a known word, the correction is the Write screen's phrase. Otherwise it's the agreed spelling, or the name's own form under the first table that changed the text. There it has no Y or Yr after y, yr or 'r, even across a line break or an opening mark.
- The longest name is taken, of either kind. A listed name that begins first keeps its words, unless an other name that reaches further begins after its Y or Yr. Where the checker takes that very text for a listed name, other names play no part.
- An other name gives way if it's only the word in front of another name, as Dros is in "Dros Fangor". It also gives way to a right phrase, unless it has all of that phrase's name and reaches beyond the phrase, as Menai Bridge does in "ger Menai Bridge".
- Correcting an other name such as Newport (Gwent) replaces its closing bracket too. Any other punctuation around it stays.
- Find shows every place that the text is an other name of, after the names that have the form and before the near misses. It says which name matched, and gives the paper's phrase after a known word. A place is shown only in the first group that it fits.
- The picker and the list's search find a place by a spelling to avoid, as they do by its English name.

Putting a name back:
- Under Recent changes, the editor has a "Put back" button on a name's latest removal while it's off the list, however it was removed and however long ago.
- The name returns to its old address, with its history. That gains one line, which names the editor and no proposer. A proposal that removed it stays accepted.
- A removal is undone once. Its button then changes nothing and says so, even if the name has been removed again.
- It's refused, with the reason, while another entry has the same name and area, or if one of its exceptions is for a table that has been removed, even if a new table has that one's name. The button stays. A namesake elsewhere, or another place's other name, is no obstacle.
- A removed name holds up no change to the tables. If a word has been respelled meanwhile, the name's exception comes back for the old spelling.
- If any of its exceptions is for a word that isn't then in the tables, for whatever reason, the editor gets a notice that names the place and each such word. Being only another word's changed spelling, as ym is, doesn't count as being in them. The notice has a button to edit the name, and stays until she dismisses it or leaves the screen.
