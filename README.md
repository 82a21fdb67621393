# Treiglo

A Welsh community paper's list of local place names, and of the forms that they take. *Treiglo* is Welsh for "to mutate".

- **Writers** pick a name and the word before it, and get the phrase to write with its reason, such as *yng Nghaernarfon*. They can type a form to find every name behind it, or paste an article to have its names checked. A name is found even with an ending joined to it, as in *Caergybi'r*. Find and the checker also know a place's *other names*, which are its spellings to avoid and its English name, so *yn Caernarvon* is wrong and *i Holyhead* is doubtful.
- **Volunteers** also add names with their exceptions and spellings to avoid, and propose corrections. An entry waits for the editor, as a proposal, if its name is already listed or is a listed place's other name.
- **The editor** keeps the tables of letter changes and the words that trigger them, accepts or declines proposals, and gives out roles. Under Recent changes she can put a removed name back as it was, with its old page and its history. She's told if it has an exception for a word that isn't in the tables.

## Limits
The checker misses some mistakes:
- It doesn't see `i bangor` with no capital, `i Bangor-Caernarfon`, or a name that's broken over a line at its hyphen.
- It doesn't see a changed English name (`i Fold` for Mold), or a changed name that should have a Y (`i Fala`).
- With no known word in front, it passes the wrong Y or Yr, as in `Y Wyddgrug`, and it corrects `y Mold` to `y Wyddgrug`. Nor can Y Wyddgrug be entered as a spelling to avoid.
- It reads a word past an opening quotation mark or bracket, but past no other punctuation. So it passes `i *Bangor*`, `i «Bangor»` and the mistyped `i‘r Bangor`.

Some forms and corrections are wrong:
- Correcting `(i Newport)` to Casnewydd (Gwent) leaves a bracket open.
- An ordinary word can be joined to a name, so with Nantlle listed, `yn Nant lle` is corrected to `yn Nantlle`.
- Mixed capitals are handled poorly. `yng NGHAERNARFON` is marked wrong, and a name that's entered as CAERGYBI becomes `yng NghAERGYBI`.
- A Y with a hyphen is treated as part of the name, so Write gives `i Y-Ffôr`, and the checker doesn't see `i'r Ffôr`.
- A word can be taken for a listed name, so with Gam listed, `i Am Fangor` leaves Fangor doubtful.

A search can miss a listed name:
- Find shows nothing after a word that it doesn't know (`Sir Fôn`), or one that's joined by a hyphen (`ym-Mangor`).
- The picker can miss a name that's typed with or without its Y, or by an English name that's also other places' area.
- The list's search doesn't find a word's exception, such as Besda for Bethesda. It and the picker find a spelling to avoid only as it was entered.

A volunteer can change how a listed place is marked, without the editor:
- Her new name is listed at once even if it, or one of its exceptions, shares a form with another place's name or other name. Listing Pangor turns `i Bangor` from wrong to doubtful.
- Her new entry's other names count at once, so if it avoids `Mae`, that word is marked wrong.
- A look-alike letter, such as a Cyrillic а in Bangor, makes a name count as new.

The editor isn't told everything:
- Anyone can call herself "The editor", which is also the name of each editor that ADMIN_EMAIL adds. Nobody can change their name later.
- A respelling's card doesn't warn of a namesake, or of an exception that has since been added in the old spelling.
- Two removed places with one name look alike under Recent changes.
- A name can't be put back while another entry has its name and area, or ever again once a table that it has an exception to has been removed.
- If a word was respelled while a name was off the list, the name's exception comes back for the old spelling. There's no notice if that spelling has since been entered as another word.

The page has some faults:
- On Write, Tab picks nothing. After Back, the box and the answer can be for different places.
- Back doesn't restore a half-typed entry.
- A very long name runs off a phone's screen.
- In a short window, a double click can remove two of a word's spellings.

## Starting it

    ADMIN_EMAIL=you@example.com ADMIN_PASSWORD=a-long-password stet run --watch

Open http://127.0.0.1:8081 and sign in with those details, as the editor. Under Tables, load the standard Welsh ones or enter your own. Anyone else can join as a writer, with a code that's mailed to them, which `stet run` prints. The editor makes them a volunteer under People. Editors can demote or disable each other.

The server also starts with no settings, but then has no editor. `stet run --watch` and the tests need Node 22.15 or later.

## What's proved
The proofs are about calls that return, and they take the word of Stet's libraries, such as the store's.

**Saved data.** `stet prove` shows these for every change, and the server also checks them at each save (src/state.stet):
- Only the editor changes the tables or their words, or changes or removes a listed name. A writer can't add one.
- Only the editor lists a name a second time, or lists a place's other name as a name.
- A name has at most 20 spellings to avoid, and none is the same as another or as its agreed spelling.
- A proposal is made by a volunteer or an editor in their own name, and is never reworded. It's settled at most once: accepted or declined by the editor, or withdrawn by its author.
- Making, declining or withdrawing a proposal changes no name. Accepting one changes only its own name: it corrects it, lists it as it was proposed, or removes it if it hasn't been changed since.
- An accepted correction has all that the volunteer asked for, and undoes no later change, even a change back (src/merging.stet).
- A correction clashes with later changes in just two cases. A part that it changes has been changed since, and isn't as it asks. Or it changes the exceptions, and the name would be spelled otherwise than in the proposal.
- Only the editor puts a removed name back. It returns as it was at its latest removal, and no other name or proposal changes.
- Every change to a name adds to its history. A line has the entry as it really was before and after, the time, who made the change and who proposed it. No line is ever altered.
- A word is entered once. No word or listed exception is given a table that doesn't exist, and no table is removed while one of them uses it. No word is respelled while a listed name has an exception for it.

These rely on three things that are only tested: which spellings count as the same name, that the list's indexes have every name, other name and use of a table or a word, and that the store's ids tell which change came first.

A server that refused everything would keep these rules too. That a valid request is accepted, and saves what was typed, is only tested, and so is how the history is shown. So are three refusals: of a new entry whose place has been listed meanwhile, of a proposal whose name has been removed and put back, and of a removal that has already been undone.

**Forms,** for every name and table (share/forms.stet, share/letters.stet and share/triggers.stet):
- A name's own exception beats the table.
- A two-letter beginning is matched before a single letter, and if it stays, the name is left whole. An accented letter matches no row.
- The row that is matched replaces just that beginning, if the name has more letters. The capital goes to whichever letter is then first. A table doesn't change a name that it has no row for, or one with an article.
- The word in front has the spelling that the editor gave for the changed form, or merges with the article. With *yn* entered as in the standard tables, that's *ym* before m, *yng* before ng, and otherwise *yn*.
- A writer who types another spelling of a word, such as *yng*, gets the answer for a word that has that spelling, in the tables or in the name's exceptions.

Recognizing *Y* or *Yr* as an article, and that the page shows this answer, are only tested.

**Find,** from the saved names to the server's reply (src/proofs/finding.stet):
- Whatever form a name takes after any word, searching for that form finds the name, with or without an ending such as *'r*.
- So does searching for the whole phrase, if its word is a known one that begins with a letter.
- Every name that's said to have the form is listed, and does have it. The form is the whole text, or what follows a known word in it, past any opening marks.
- Searching for an other name shows its place, and so does a spelling to avoid as any table would change it. No place is shown both for its form and for an other name.

Whether Find calls a phrase right is only tested. So are the helpers that ignore capitals, accents and punctuation, and that cut an ending or a quotation mark off the text. Also only tested are a phrase with an ending, an other name with a word or an ending, which other name and phrase are shown, the near misses, the order and the list's search.

**The picker's query** offers every place whose name has been typed in full, however many there are (src/lookup.stet). Its other offers, and their order, are only tested.

**Putting a name back** replies with just those words of its exceptions that aren't in the tables (src/places.stet). That the editor is shown them is only tested.

**The article checker** (src/proofreading.stet, src/scanning.stet and share/reports.stet):
- Its report has all of the article, in order.
- Taking a correction replaces one marked stretch, and leaves the rest of the article as it was.
- A marked stretch has the letters and digits of a listed name or of a place's other name. In front of that, it has nothing but a word that's known for the place, and any opening quotation marks or brackets.
- Text that's taken for an other name is never called right. Text that's called right has the letters of one of that place's forms, or of a form that a table would give it.

That it's the right form for the word in front is only tested, so no proof stops *i Bangor* from passing. So are that the checker finds every name, which it takes where two overlap, how it reads the word in front, and what a correction says. Nor is it proved that a stretch begins and ends with the name and its word. That it takes in no stray letter, digit or numeral is only tested. It can take in a short word that completes a longer name, as *Nant lle* does Nantlle, which a correction then joins on.

**Proposals are hidden from writers,** apart from the line that an accepted one adds to the history. Adding, changing or removing a proposal makes no difference to the reply or refusal that a writer gets from any query listed in src/privacy.stet. Today that's every query that is given the saved data. Apart from the rules and an index, only one function can look inside a proposal, and it refuses a writer. That a refused change gives nothing away is only tested, and timing isn't covered.

## What's only checked or tested
The server checks at each save that no name is listed twice for one place, and that only the editor sets someone else's name. Neither is proved.

Everything else is only tested, including the page, the standard tables, the accounts, that a visitor sees nothing, and that only the editor sees email addresses.
- **On drawn tables, words and names** (src/helpers/drawn_paper.tests), Find agrees with a plain model. Find and the checker both pass each phrase that the Write screen gives. A correction never loses the word in front, and once a place's corrections are taken, nothing is left to correct for it. A longer name never swallows a known word or an ending after another, and text that looks the same is marked the same. Opening a quotation or a bracket leaves a right phrase right, and makes any other doubtful, and Find passes the same ones. Listing a name that's spelled like the word in front of another changes no mark. No other name that's made of its words alters a phrase from the Write screen, and an other name that begins with a listed name never passes for it. Those names all have a capital, since the checker looks at no others.
- **Each letter, number and accent** in Unicode's first two planes is put beside a name and inside one, and no correction removes it (src/numerals.tests).
- **Made-up requests from each role** are compared with plain models of the tables (src/tables_model.tests), and of the list, its history and its proposals (src/list_model.tests). src/access.tests finds each export by itself, and tries it as each role.
- **With the connection lost or a reply held back,** scenes check that Write, Find and the list don't deny a listed name (src/waiting.tests), and that Enter picks nothing from earlier offers.
- The tests include lost replies, stale screens, races and crashes, and test/large_list.py runs the built server with 2,000 names, and then 40,000 spellings to avoid, and times it on hostile articles and searches. It also removes the largest entry and puts it back, 200 times.

    stet prove --thorough
    stet test --thorough --scripts

## The code
share/ has the grammar, which the page and the server both use. src/ is the server: state.stet has the data and its rules, and access.stet says who may do what. site/ is the page. NOTES.md has the rules, and the questions that are open.

The page uses Stet's look, data table, combobox, tabs, dialogs and toasts. The picker has the combobox's list under a field of its own, so that Enter picks nothing before the server has replied. The page leaves extra/diff_view, which compares documents and code, since a proposal changes a few short, labeled fields. A table's letter changes are tiles to read and form fields to edit, and not a data table or its grid, since there's nothing to sort and they're saved together.

## Putting it online
Stet's pages are experimental, and `stet doc KNOWN.pages` lists their known bugs.

For a hosting service, run `stet release --verify --target x86_64-linux-gnu` and then `stet deploy docker`, which adds a Dockerfile and out/backup. Ship everything in out/, and give it these settings. `stet doc DEPLOY BACKUPS` has the rest.
- HOST=0.0.0.0 serves other machines, and PORT is 8080 by default. HOSTS lists the names that people call it by, separated by commas, such as notes.example.com or a router's nas.lan or nas.fritz.box. The server refuses any other, apart from an address or a local name such as localhost.
- STET_BEHIND_PROXY=https says that a proxy in front of it handles TLS. With no proxy, as on a local network, set it to `none`. Passwords and cookies then travel unencrypted.
- DATA is the folder that it saves in, which has to be on a disk that lasts. After the first start, set DATA_THERE=1, so that it won't start empty if that disk is missing. Back it up with `out/backup --from FOLDER --to NEW_FOLDER`, and never with cp.
- ADMIN_EMAIL and ADMIN_PASSWORD add an editor. Use an address that's yours, since its mail can reset the password. If no editor can sign in, a new address adds another.
- SMTP is the mail relay's HOST:PORT, and SMTP_LOGIN is user:password@HOST if it needs a login. MAIL_FROM is the sender's address, and SITE_URL is where a mail's links lead.

A release from before spellings to avoid can't open data that this one has saved. Nor can one that ignores numerals such as Ⅱ, once a name or a word depends on one. So take a backup before you upgrade.
