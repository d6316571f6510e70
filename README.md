# The Poetry Chair

This is a web app for running the chair competition at a Welsh festival. Poets enter under pen names. Three judges each comment on every poem, rank the poems, and draw a line under the last one that's worthy of the chair. The winner has the lowest total of ranks among the poems that two judges find worthy. If there's no such poem, the chair is withheld. A secretary announces the result, only the winner is named, and each poet gets their own comments.

SPEC.md is the owner's brief, and NOTES.md has the rules.

## Trying it
You need Stet, and Node 22.15 or later. Run this in the project's folder:

    ADMIN_EMAIL=you@example.com ADMIN_PASSWORD=a-long-password stet run

Open http://127.0.0.1:8080, and sign in with that address and password. No mail is sent. Each link and code is printed in the terminal instead. Use a separate browser profile for each person that you play, or sign out between them.

While you edit the code, use this command, which serves the page at http://127.0.0.1:8081. Without its first two settings, an invitation links to a blank page.

    SMTP=log SITE_URL=http://127.0.0.1:8081 ADMIN_EMAIL=you@example.com ADMIN_PASSWORD=a-long-password stet run --watch

## Running a competition
Poets and judges have ordinary accounts, and are called members. A secretary runs competitions. An admin is a secretary who can also make other secretaries, under People.

1. **Open it.** The secretary presses "Open a competition", and gives a title, a theme, a line limit and a closing time. They do the rest from that competition's Office.
2. **Seat the judges.** The secretary invites each judge under People, and the judge follows the mailed link to choose a password. In the Office, the secretary then asks one person to take each of the three seats. Each opens "Your desk" and presses "Take my seat". The senior judge's order will settle a tie.
3. **Take entries.** A poet opens the competition, presses "Enter a poem" and creates an account. They can revise the poem until the closing time.
4. **Hand the poems over.** The secretary presses "Hand over to the judges". That can be done before the closing time, and can't be undone. Until then, "Change the terms" can move the closing time.
5. **Judge.** At their desk, each judge puts the poems in order, draws their line and saves a comment on each poem. They can add general remarks, which will be published. Then they sign. To change anything afterward, they take their signature back.
6. **Announce.** When all three have signed, the Office shows the count by pen name. The secretary presses "Announce the result", which is final. Anyone can then see the result, and each poet finds their comments under "Your poem".

These can happen along the way, until the announcement.
- **A poet withdraws.** Before the hand-over, that deletes the poem. Afterward the poem is *out*, which means that it's passed over in every list and can't win.
- **A judge objects to a poem.** There's no count until the secretary dismisses the objection or upholds it. Upholding it disqualifies the poem, which is then out too.
- **The secretary puts back a poem** that was disqualified by mistake. A judge who has moved a poem or their line in the meantime has to place it again.
- **The secretary releases a judge** who hasn't signed, and asks someone else.

## Limits
The app keeps names from its users, but it doesn't hide these things.
- Whoever runs the server can tie poets to poems, from its data and its log.
- A secretary who watches the accounts and the number of entries can work out that someone has entered. In a very small field, they can tell which poem is that person's.
- Someone who tries a pen name is told if it's taken, though not by whom.
- A judge who sees a poem disqualified, and didn't object, knows that another judge did.
- A secretary who can't put a poem back learns that a judge signed without a rank or a comment for it, though not which judge.
- General remarks are published as they were signed, even if they mention a poem that has since gone out.
- A poem that was typed and not sent stays in the browser's storage after its poet signs out, with its pen name and their account's id. The page doesn't show it to anyone else, but the browser's own tools do.

It doesn't prevent these.
- A poet can put their name in a poem, or make a second account.
- Two pen names can look alike, such as "Alaw" and "AIaw" with a capital i. A pen name can also be someone else's real name.
- No secretary sees the winner's name before it's published, so a mistake in it is published for good.
- A judge who won't take their signature back can keep a disqualified poem out, if they signed without a rank or a comment for it.
- A disqualified poet can't withdraw, so their poem may be put back and announced without their say.
- A secretary may have seen the count before an objection was made, and so may know what upholding it, or putting the poem back, would do.
- A secretary who has seen the count can be made a member, and then judge.
- An admin who isn't competing or judging can demote or disable any other admin.

A judge's desk has these gaps.
- It doesn't warn that a move unranks a poem that's out.
- Putting a poem back can change which poem the desk shows, and close a half-typed objection. Pressing Escape discards one too.

## What's proved
`stet prove` shows that the promises below hold for every input. A proof is about calls that return, so it says nothing of a panic or of timing. It takes Stet's store and sign-in on trust, and it ends at the server's reply. Where a comment or a reason is needed, it's proved that spaces don't count as one.

An *impartial* secretary is one who has no poem and no seat in the competition.

### To a poet
- **Your poem is yours.** What you enter is what the judges read. You have at most one poem, within the line limit, and the theme and the limit don't change under it. Only you change it, and only until entries close.
- **Your name stays sealed.** Nothing that others are shown about a competition depends on which poem is yours, or on whether any is, unless you win. Once you've joined, only you change your name, which invitations check on every call.
- **You can withdraw** your poem as you last saw it, unless it's out or the result is announced. If you couldn't enter again, it's deleted only when the page says that it warned you.
- **Your poem goes out only for cause.** Either you withdraw it, or a judge's objection is upheld. Only you are shown the secretary's reason, which is never edited.
- **The count is fair.** No judge has a poem in it. Among the poems that are in and have two marks, the winner is first by total and then by the senior judge's order. The chair is withheld exactly when there are none. You never lose to a poem that all three ranked lower, and one that goes out changes no other's order or marks.
- **You get your comments.** If your poem is in, you get exactly the three signed comments on it after the announcement, each over its judge's name.

### To a judge
- **Your work is yours.** Only you write on it. A move, a comment or remarks change only that part of it, and nothing else edits it, short of your release.
- **A move does what you asked.** From the hand-over until you sign, you can move any poem that's in. It lands where you put it, and the others keep their order and their side of the line. Drawing the line changes no rank, and makes just the poems above it worthy.
- **You never move a poem unseen.** You can't place or comment on a poem that's out. A move unranks it, and any that your page says it showed as out. If you move nothing, it comes back where you had it.
- **You sign a whole list.** You can sign just when every poem that's in has a rank and a comment, and the list that you send is the saved one, less those that are out. Your work and your seat then stay until you take the signature back, which nobody else can do.
- **Your work is private.** Until the announcement, others are shown nothing of your list or remarks, apart from the secretary's count once all three have signed. Only its poet is shown a comment.
- **You can object** once to any poem that's in while it's being judged, and only a seated judge can. The objection lapses just when its poem goes out or you're released. Only you and the impartial secretaries are shown it, though the other judges and the poet see a disqualification.

### To a secretary
- **Only an impartial secretary runs a competition.** Nobody else changes it, rules on an objection or puts a poem back.
- **You miss no objection.** You're shown just those that wait, with their reasons and poems, and you can rule on just those. There's no count while one waits.
- **You can undo a disqualification.** Until the announcement, you're shown just the disqualified poems. You can put one back unless your list is out of date, or a judge has signed without a rank or a comment for it. That deletes the reason and overturns the ruling, which nothing else does. No other poem or objection changes.
- **The table is right.** It has one row for each poem that's in, with its pen name and its signed ranks and marks, passing over the poems that are out. The rows go by total and then by the senior judge's rank, and the first with two marks wins. The result counts the disqualified and the withdrawn rightly.
- **You announce what you confirmed.** It takes three signatures and no waiting objection, and publishes the winner's own poem and name. The competition never changes afterward, and keeps its judges' and winner's names if they rename themselves.
- **Nobody who is taking part changes another's account.** That bars just those who have a poem, in or out, or a seat in a competition that isn't announced, whoever else has entered.

### How far that goes
The promises about secrets cover today's queries about a competition, whether they answer or refuse. They also cover a refusal to ask or release a judge, or to enter, object to or put back a poem, though the last can depend on the judges' work. A new query needs its own proof in src/secrecy.stet, and in src/permanence.stet if it names a judge.

The rules in src/rules.stet are also checked as each change is saved. The table and the comments rest on src/invariants.stet, which no change can break. It says that a signed list has each poem that's in just once, that a saved winner follows the count, and that no poem has two poets. The compiler checks that only the functions listed in src/main.stet read private rows or get permission over accounts, and that only the module `state` sees who wrote what.

## What's only tested
`stet test` checks these things, which aren't proved. Add `--scripts` to start the built server too.
- The page does all that it should. In particular, it says truly whether it warned a poet, and sends the list that a judge sees and the poems that it showed as out.
- The other writes, including the announcement, give away no secret, and none copies one to where others can read it.
- A losing poem's words stay with its poet and the judges, unless an objection to it waits. Only a secretary sees the field grow while entries are open.
- Staff who are taking part get the same refusal whoever they aim at, and the list of accounts doesn't show that they're barred.
- The rest of what should be allowed is allowed. src/model.tests and src/moves.tests try generated competitions and moves.
- A judge's comments and remarks are saved as typed, and no signed remarks are left out of the result.
- The other replies name the right judge, say rightly which poems are out, and keep those in the number of entries.
- Counting lines, pen names, blank text, the mail and the rest follow NOTES.md.
- Earlier releases' data opens with the same poems in and out, and with its judges' names.
- Races, lost replies and restarts do no harm, in a sample of the possible orders.

## Reading the code
Start at src/state.stet for the data, src/rules.stet for how it may change, and src/access.stet for who may see and do what. The page is in site/src/, and share/ has what both sides use. AGENTS.md says what to keep to when you change them.

The page uses Stet's look, sortable, data_table, dialog, toasts, menus and combobox. It leaves out tabs, since each of a competition's screens has an address and so is a link. It leaves out panes, since the desk scrolls as one page and stacks on a phone, and uploads, since a file can carry its author's name. The interface is in English, and poems can be in any language.

## Putting it online
Stet's pages are experimental.

For a hosting service, run `stet release --verify --target x86_64-linux-gnu` and then `stet deploy docker`, which adds a Dockerfile and out/backup. Ship everything in out/, and give it these settings. `stet doc DEPLOY BACKUPS` has the rest.
- HOST=0.0.0.0 serves other machines, and PORT is 8080 by default. HOSTS lists the names that people call it by, separated by commas, such as chair.example.com or a router's nas.lan or nas.fritz.box. The server refuses any other, apart from an address or a local name such as localhost.
- STET_BEHIND_PROXY=https says that a proxy in front of it handles TLS. With no proxy, as on a local network, set it to `none`. Passwords and cookies then travel unencrypted.
- DATA is the folder that it saves in, which has to be on a disk that lasts. After the first start, set DATA_THERE=1, so that it won't start empty if that disk is missing. Back it up with `out/backup --from FOLDER --to NEW_FOLDER`, and never with cp.
- ADMIN_EMAIL and ADMIN_PASSWORD add an admin. Use an address that's yours, since its mail can reset the password. If no admin can sign in, a new address adds another.
- SMTP is the mail relay's HOST:PORT, and SMTP_LOGIN is user:password@HOST if it needs a login. MAIL_FROM is the sender's address, and SITE_URL is where a mail's links lead.

## Upgrading
- Take a backup first, since going back needs one. An earlier release won't start on data that has what it didn't save, such as the judges' names on a result, an objection, a poem that's out or a ruling that was overturned. It may also refuse any judge's work that this one has saved.
- Run only a release whose proofs have passed. The facts in src/invariants.stet are checked at the start if the data was saved by a release that didn't have the same checks, and the start is refused if they don't hold. No other start checks them.
- A result that was saved without its judges' names keeps the ones that they have at the first start after the upgrade.
- In earlier releases, a judge's move didn't unrank a poem that was out. If a judge made such a move before you upgraded, the poem comes back wherever that release left it, with a rank or a mark that they may not have given. Have the judges check their lists before you announce that result, or one whose poem that release put back.
