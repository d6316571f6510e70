# The Poetry Chair

A web app for the chair competition at a Welsh festival. Poets enter under pen names. Three judges each comment on every poem, rank them, and draw a line under the last that's worthy of the prize. The best total among the poems that two judges find worthy wins, or else the chair is withheld. The secretary announces it, only the winner is named, and each poet gets their own comments. Until then a poem can go out, if its poet withdraws it or the secretary upholds a judge's objection, and a secretary can put back one that was disqualified by mistake. NOTES.md has the rules and the open questions.

## Starting it

    ADMIN_EMAIL=you@example.com ADMIN_PASSWORD=a-long-password stet run --watch

Open http://127.0.0.1:8081 and sign in. An admin is also a secretary, so open a competition, invite three judges under People, and ask them from the competition's Office. Poets make their own accounts. With no mail settings, each code and link is printed. It needs Node 22.15 or later.

## What's proved
`stet prove` shows these for every input. A proof is about calls that return, so it says nothing of a panic or of timing. It takes Stet's store and sign-in on trust, and ends at the server's reply. Where a rule needs a comment or a reason, it's proved that spaces don't count as one. Which other text counts is only tested.

**The count** (src/count.stet). The winner has at least two marks, and beats every other poem that has, by its total and then by the senior judge's order. The chair is withheld exactly when no poem has two marks. Nobody loses to a poem that all three judges ranked lower.

**Every change to the saved data** (src/rules.stet). These are also checked as each change is saved.
- It takes three signed ballots to announce, with no objection waiting. The winner is the count's, it isn't out, and the name is that poem's poet's. The names that the three judges have then are saved with it. The competition, its poems, its ballots and those names never change afterward.
- Only its poet changes a poem, and only before entries close, though they can delete it until the hand-over. A poet has one in a competition. It's within the line limit, though counting the lines is only tested. The theme and the limit don't change under it.
- Nobody both judges a competition and has a poem in it. Only its judge writes on a ballot, and they can sign only with a rank and a comment for every poem that's still in. What's signed doesn't change, and its judge keeps their seat, until they take the signature back, which nobody else can do. A list that's changed has no poem that's out. A judge's saved work and signature aren't edited when a name, a competition, a poem or an objection changes, or when a poem goes out or is put back.
- A poem goes out only between the hand-over and the announcement. Either its own poet withdraws it, or a secretary upholds a waiting objection to it and saves a reason, which is never edited.
- Only a disqualified poem is put back, by a secretary who has no poem or seat there, before the announcement, and only if every signed ballot has a rank and a comment for it. That deletes the reason and overturns the ruling, which nothing else does.
- Only a seated judge objects, in their own name, to a poem that's in, and once. Only a secretary who has no poem or seat there dismisses or upholds it, and only while it waits. It lapses just when its poem goes out or its judge is released.
- Only a secretary changes a competition, and not one that they've entered or are judging.
- Once someone has joined, only they change their name. Inviting and withdrawing an invitation check that on every call.

**The saved data at all times** (src/invariants.stet). Apart from any that are out, a signed ballot lists each of its competition's poems once, and no others. A saved winner is still the one that the ballots give. No poem has two poets. No change can break these, and the next two paragraphs rest on them. If the rows were saved by a release that didn't have these same checks, they're checked at the start, which is refused if they don't hold. No other start checks them, so run only a release whose proofs have passed.

**The table and the result** (src/results.stet, results_spec.stet). The secretary's preview and the published table have one row for each poem that's still in, under its pen name. Its ranks and marks are those of the signed lists with the poems that are out left out, which changes no other poem's order or side of the line (src/exits.stet). The result has the right numbers of disqualified and withdrawn poems. The rows go by total and then by the senior judge's rank, and the first with two marks wins the chair. That row is the announced poem, and the poem and the name that are published are the saved winner's. An announcement goes through only for the table that the secretary confirmed.

**A poet's comments.** After the announcement, a poet gets exactly the three signed comments on their own poem, each over the name that was saved for its judge. Anyone else, a poet whose poem is out, or anyone who asks earlier, gets none.

**The names on a result** (src/permanence.stet). Renaming someone changes nothing in an announced competition's summary, seats, objections, result or comments. A query that's added later isn't covered until it has a proof there.

**A poet's and a judge's own work** (src/entries.stet, src/desk.stet, share/ranking.stet).
- The poem that a poet enters is the one that's saved as theirs, and a judge who opens a poem gets what's saved. A comment is filed under the poem that it was written for.
- Until the hand-over, a poet can always delete their poem, unless it has changed since they saw it, once they've been warned that they can't enter again. Without that warning, entries also have to be open, and they mustn't be a secretary. That the page says truly whether it warned them, and asks again when it's refused, is only tested.
- A move is made on the judge's list less the poems that are out, and any that their page says it showed as out. A poem that they place lands where it was put, and no other in that list changes its order or crosses the line. Drawing the line changes no rank in it, and just the poems above the line are worthy. That the desk shows this list rightly is only tested.
- A poem that's out can't be placed or commented on.
- Moving a poem or the line changes only the list, saving a comment only that comment, and saving remarks only the remarks. Signing, taking a signature back and taking a seat again change none of those. None of these touches another judge's work.
- A signature goes through only if the list that's sent with it is the saved one, less the poems that are out. That it's also the one on the judge's screen is only tested.
- From the hand-over until they sign, a seated judge can always move a poem that's in, and can sign once each such poem has a rank and a comment.

**Objections and late withdrawals** (src/objections.stet, src/objection_access.stet, src/entries.stet). While the poems are with the judges, the server never refuses a seated judge's first objection to a poem that's in, an impartial secretary's ruling on one that waits, or a poet's withdrawal of their poem that's in, unless a reason is blank. Each saves what was asked. Those secretaries are shown just the waiting objections, each with its saved reason and poem, and get no count while there's one.

**Putting a poem back** (src/objections.stet, share/ranking.stet). Until the announcement, those secretaries are shown just the disqualified poems, under their saved pen names. They can put any of them back, unless their list is out of date or a judge has signed without a rank or a comment for it. The poem is then in. No judge's saved work changes, no other poem goes in or out, and no objection changes but the one that was upheld.

A judge's move leaves every poem that's out unranked for them, and keeps their comments. Commenting, signing, and a poem going out or coming back don't change their saved list, so for a judge who moved nothing, the poem returns to where they had it. That the page sends which poems it showed as out, for a move that arrives just after one is put back, is only tested.

**Moves that were made under an earlier release don't count.** If a poem was out when you upgraded, and a judge had already moved something without it, it comes back wherever that release left it, with a rank or a mark that they may not have given. Have the judges check their lists before you announce such a result, or one whose poem that release put back.

**Accounts** (src/access.stet, src/people.stet). Someone who has a poem, even one that's out, or a seat in a competition that isn't yet announced can't invite, withdraw an invitation, disable, enable or change a role. Nobody else is barred for that reason, and whether someone is doesn't depend on who else has entered.

**Secrets** (src/secrecy.stet). No query about a competition, whether it answers or refuses, depends on any of these. That covers the list, a summary, an entry, a judge's desk and reading, the seats, the waiting objections, the disqualified poems, the preview, the result and the comments.
- Which poem is someone else's, or whether any is. The winner's name is copied into the result when it's announced.
- Another judge's ranking, comments and remarks, until the announcement. The exception is a secretary's preview, once all three have signed.
- A comment, for anyone but its judge and its poet.
- Whether a judge has objected, why, and what became of it, for anyone but that judge and the secretaries who may run the competition. The judges do see that a poem was disqualified or put back, and so does its poet.
- The reason for a disqualification, for anyone but that poem's poet.

Nor do those secrets affect a refusal to ask or release a judge, or to enter, object to or put back a poem. The exception is that when a secretary who may run the competition tries to put one back, the refusal can depend on the judges' work. A query that's added later isn't covered until it has a proof there.

The compiler also checks that only the functions listed in src/main.stet can read a poem, an adjudication or a reason, or get a secretary's permission over accounts, and that only the module `state`, with its parts, can see who wrote what.

## What's only tested
- That the other writes, announcing among them, give away no name, ranking, comment, objection or reason, and that no write copies one to where others can read it (src/secrecy.tests, src/access.tests).
- That staff who are taking part get the very same refusal whoever they aim at, and that the list of accounts doesn't tell others that they're barred (src/people.tests, src/secrecy.tests).
- That a losing poem's words stay with its poet and the judges unless an objection to it waits, and that only a secretary sees the field grow while entries are open (src/secrecy.tests).
- That the rest of what should be allowed is, since the rules only say what's refused. src/model.tests compares the server with a plain model on generated competitions, and src/moves.tests follows a judge's list through generated moves, with poems going out and coming back.
- That the comments and remarks that are saved are what the judge typed, and that no judge's signed remarks are left out of the result.
- That the list, a summary, the seats and an objection have the right judge's name. That a first start saves the judges' names for an earlier release's results, and opens its data with the same poems in and out (test/upgrade.sh).
- That a desk and a poet's entry say rightly which poems are out, and that the number of entries doesn't drop.
- The rules for pen names and blank text, the other rules in NOTES.md, the mail, and everything on the page, including how it draws the table and explains it.
- Races, lost replies and restarts, each in a sample of the possible orders.

Run the tests with `stet test`, and add `--scripts` to start the built server too.

## What it doesn't hide
Whoever runs the server can tie poets to poems, from its data and its log. A secretary who watches the accounts and the number of entries can work out that someone has entered, and in a very small field which poem is theirs. Someone who tries a pen name is told if it's taken, though not by whom. Pen names that only look alike are allowed, such as "Alaw" and "AIaw" with a capital i. A judge who sees a poem disqualified, and didn't object, knows that another judge did. A secretary may have seen the count before an objection was made, and so may know what putting a poem back would do to it. One who is refused learns that some judge signed without a rank or a comment for that poem. General remarks are published as they were signed, even if they mention a poem that has since gone out. Nothing stops a poet from putting their name in a poem, or from making a second account. An admin who isn't competing or judging can demote or disable any other.

## Reading the code
Start at src/state.stet for the data, src/rules.stet for how it may change, and src/access.stet for who may see and do what. The page is in site/src/, and share/ has what both sides use.

The page uses Stet's look, sortable, data_table, dialog, toasts, menus and combobox. It leaves out tabs, since each of a competition's screens has an address and so is a link; panes, since the desk scrolls as one page and stacks on a phone; and uploads, since a file can carry its author's name. The interface is in English, and poems can be in any language.

## Putting it online
Stet's pages are experimental.

For a hosting service, run `stet release --verify --target x86_64-linux-gnu` and then `stet deploy docker`, which adds a Dockerfile and out/backup. Ship everything in out/, and give it these settings. `stet doc DEPLOY BACKUPS` has the rest.
- HOST=0.0.0.0 serves other machines, and PORT is 8080 by default. HOSTS lists the names that people call it by, separated by commas, such as chair.example.com or a router's nas.lan or nas.fritz.box. The server refuses any other, apart from an address or a local name such as localhost.
- STET_BEHIND_PROXY=https says that a proxy in front of it handles TLS. With no proxy, as on a local network, set it to `none`. Passwords and cookies then travel unencrypted.
- DATA is the folder that it saves in, which has to be on a disk that lasts. After the first start, set DATA_THERE=1, so that it won't start empty if that disk is missing. Back it up with `out/backup --from FOLDER --to NEW_FOLDER`, and never with cp.
- ADMIN_EMAIL and ADMIN_PASSWORD add an admin. Use an address that's yours, since its mail can reset the password. If no admin can sign in, a new address adds another.
- SMTP is the mail relay's HOST:PORT, and SMTP_LOGIN is user:password@HOST if it needs a login. MAIL_FROM is the sender's address, and SITE_URL is where a mail's links lead.

Take a backup before you upgrade. An earlier release won't start on data that has what it didn't save, such as the judges' names on a result, an objection, a poem that's out or a ruling that was overturned. Earlier releases may also refuse any judge's work that this one has saved.
