# The Poetry Chair

A web app for the chair competition at a Welsh festival. Poets enter under pen names. Three judges each comment on every poem, rank them, and draw a line under the last that's worthy of the prize. The best total among the poems that two judges find worthy wins, or else the chair is withheld. The secretary announces it, only the winner is named, and each poet gets their own comments. NOTES.md has the rules and the open questions.

## Starting it

    ADMIN_EMAIL=you@example.com ADMIN_PASSWORD=a-long-password stet run --watch

Open http://127.0.0.1:8081 and sign in. An admin is also a secretary, so open a competition, invite three judges under People, and ask them from the competition's Office. Poets make their own accounts. With no mail settings, each code and link is printed. It needs Node 22.15 or later.

## What's proved
`stet prove` shows these for every input.

- **The count** (src/count.stet). The winner has at least two marks, and beats every other poem that has, by its total and then by the senior judge's order. The chair is withheld exactly when no poem has two marks. Nobody loses to a poem that all three judges ranked lower.
- **The announcement** (src/rules.stet, as are the next three). It takes three signed ballots, its winner is the count's, and the name is that poem's poet's. The competition, its poems and its ballots never change afterward.
- **Poems.** Only its poet changes a poem, and only before entries close. A poet has one in a competition. It's within the line limit, though counting the lines is only tested.
- **Judges.** Nobody both judges a competition and has a poem in it. Only its judge writes on a ballot. What's signed doesn't change, and its judge keeps their seat, until they take the signature back.
- **Secretaries.** Only a secretary changes a competition, and not one that they've entered or are judging.
- **Names** (src/secrecy.stet). A judge's list, the poem that they open and the published result are the same whoever else wrote the poems. The winner's name is copied into the result when it's announced.

The compiler also checks that only the functions listed in src/main.stet can read a poem or an adjudication, and that only the module `state`, with its parts envelopes.stet and rules.stet, can see who wrote what.

## What's only tested
- That no other query or write gives away a name, a ranking or a comment (src/secrecy.tests, src/access.tests).
- That each poet gets the right comments, and that a signed ballot's list of poems is the competition's.
- That what should be allowed is, since the rules only say what's refused.
- The other rules in NOTES.md, the table of standings, the mail and everything on the page, with races, lost replies and restarts.

Run the tests with `stet test`, and add `--scripts` to start the built server too.

## What it doesn't hide
Whoever runs the server can tie poets to poems, from its data and its log. A secretary sees the list of accounts and the number of entries, so could guess in a very small field. Nothing stops a poet from putting their name in a poem, or from making a second account. Admins can demote or disable each other.

## Reading the code
Start at src/state.stet for the data, src/rules.stet for how it may change, and src/access.stet for who may see and do what. The page is in site/src/, and share/ has what both sides use.

The page uses Stet's look, sortable, data_table, dialog, toasts, menus and combobox. It leaves out tabs, since each of a competition's screens has an address and so is a link; panes, since the desk scrolls as one page and stacks on a phone; and uploads, since a file can carry its author's name. The interface is in English, and poems can be in any language.

## Putting it online
Stet's pages are experimental.

For a hosting service, run `stet release --verify --target x86_64-linux-gnu` and then `stet deploy docker`, which adds a Dockerfile and out/backup. Ship everything in out/, and give it these settings. `stet doc DEPLOY BACKUPS` has the rest.
- HOST=0.0.0.0 serves other machines, and PORT is 8080 by default. HOSTS lists the names that people call it by, separated by commas, such as chair.example.com or a router's nas.lan or nas.fritz.box. The server refuses any other, apart from an address or a local name such as localhost.
- STET_BEHIND_PROXY=https says that a proxy in front of it handles TLS. With no proxy, as on a local network, set it to `none`. Passwords and cookies then travel unencrypted.
- DATA is the folder that it saves in, which has to be on a disk that lasts. After the first start, set DATA_THERE=1, so that it won't start empty if that disk is missing. Back it up with `out/backup --from FOLDER --to NEW_FOLDER`, and never with cp.
- ADMIN_EMAIL and ADMIN_PASSWORD add an admin. Use an address that's yours, since its mail can reset the password. If no admin can sign in, a new address adds another.
- SMTP is the mail relay's HOST:PORT, and SMTP_LOGIN is user:password@HOST if it needs a login. MAIL_FROM is the sender's address, and SITE_URL is where a mail's links lead.
