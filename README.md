# Treiglo

A Welsh community paper's list of local place names, and of the forms that they take. *Treiglo* is Welsh for "to mutate".

- **Writers** pick a name and the word before it, and get the phrase to write with its reason, such as *yng Nghaernarfon*. They can type a form to find every name behind it, or paste an article to have its names checked. A name is found even with an ending joined to it, as in *Caergybi'r*.
- **Volunteers** also add names with their exceptions, and propose corrections.
- **The editor** keeps the tables of letter changes and the words that trigger them, accepts or declines proposals, and gives out roles.

## Starting it

    ADMIN_EMAIL=you@example.com ADMIN_PASSWORD=a-long-password stet run --watch

Open http://127.0.0.1:8081 and sign in with those details, as the editor. Under Tables, load the standard Welsh ones or enter your own. Anyone else can join as a writer, with a code that's mailed to them, which `stet run` prints. The editor makes them a volunteer under People. Editors can demote or disable each other.

The server also starts with no settings, but then has no editor. `stet run --watch` and the tests need Node 22.15 or later.

## What's proved
`stet prove` shows these for every mutation, and the server also checks them at each save (src/state.stet):
- Only the editor changes the tables or their words, or changes or removes a listed name. A writer can't add one.
- A proposal is made by a volunteer or an editor in their own name, and is never reworded. It's settled at most once: accepted or declined by the editor, or withdrawn by its author.
- Every change to a name adds to its history, and no line of that is ever altered or put in another's name. What the line says is only tested.

It shows these for every name and table (share/forms.stet, share/letters.stet, share/spelling.stet, src/tracing.stet and src/merging.stet):
- A name's own exception beats the table.
- A two-letter beginning is matched before a single letter, and if it stays, the name is left whole. Replacing letters, moving the capital, and respelling the word in front (*yn*, *ym*, *yng*) are only tested.
- Whatever form a name takes after any word, searching for that form under Find finds the name, with or without an ending such as *'r*. Finding it from a whole phrase, ignoring accents, hyphens and the punctuation after an ending, and leaving out other names are only tested. So are endings in an article, in the list's search and in the picker.
- Merging a correction keeps what was asked for, and each part that has changed since. It's refused just when one part has been changed in two different ways. That Accept saves this result is only tested.

Apart from the rules and an index, only one function can look inside a proposal, and it's proved to refuse a writer's role. That it's given the caller's role, and that a writer's replies show no sign of a proposal, are tested.

## What's only tested
Everything else, including the page, the article checker, the standard tables and the accounts. The server checks at each save that no name is listed twice for one place, and that no table in use is removed. The tests include lost replies, stale screens, races and crashes, and test/large_list.py runs the built server with 2,000 names.

    stet prove --thorough
    stet test --thorough --scripts

## The code
share/ has the grammar, which the page and the server both use. src/ is the server: state.stet has the data and its rules, and access.stet says who may do what. site/ is the page. NOTES.md has the rules, and the questions that are open.

The page uses Stet's look, data table, combobox, tabs, dialogs and toasts. It leaves extra/diff_view, which compares documents and code, since a proposal changes a few short, labeled fields. A table's letter changes are tiles to read and form fields to edit, and not a data table or its grid, since there's nothing to sort and they're saved together.

## Putting it online
Stet's pages are experimental, and `stet doc KNOWN.pages` lists their known bugs.

For a hosting service, run `stet release --verify --target x86_64-linux-gnu` and then `stet deploy docker`, which adds a Dockerfile and out/backup. Ship everything in out/, and give it these settings. `stet doc DEPLOY BACKUPS` has the rest.
- HOST=0.0.0.0 serves other machines, and PORT is 8080 by default. HOSTS lists the names that people call it by, separated by commas, such as notes.example.com or a router's nas.lan or nas.fritz.box. The server refuses any other, apart from an address or a local name such as localhost.
- STET_BEHIND_PROXY=https says that a proxy in front of it handles TLS. With no proxy, as on a local network, set it to `none`. Passwords and cookies then travel unencrypted.
- DATA is the folder that it saves in, which has to be on a disk that lasts. After the first start, set DATA_THERE=1, so that it won't start empty if that disk is missing. Back it up with `out/backup --from FOLDER --to NEW_FOLDER`, and never with cp.
- ADMIN_EMAIL and ADMIN_PASSWORD add an editor. Use an address that's yours, since its mail can reset the password. If no editor can sign in, a new address adds another.
- SMTP is the mail relay's HOST:PORT, and SMTP_LOGIN is user:password@HOST if it needs a login. MAIL_FROM is the sender's address, and SITE_URL is where a mail's links lead.
