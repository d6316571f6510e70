# Reviews

## 2027-01-09, at commit ed1cb6c

Four bugs, all about a poem that's put back. The first two change the result with no warning.

### What was tried
- On the built server, 100 random competitions against a count worked out separately, with withdrawals, disqualifications and poems put back. The judges worked at once, each put-back was sent four times at once and by people who may not, and the server was killed five times. Every table, winner and comment was right.
- Poems of 60,000 characters or nearly all blank lines, a field of 60, markup in names, pen names that differ only in accents' encoding or invisible characters, unknown ids, closing times in summer time and in 9999, and a relay that defers or refuses one address. Nothing was lost or slow, and nothing panicked.
- On the page: drafts across reloads, competitions and signing out, a poem going out or coming back under an open desk, and judges changing their lists while a poem is out.

### Bugs
Ann Jones is Alaw, Bo Evans is Brân and Cy Rees is Cadno. "|" is a judge's line. In 1 and 2, Mair (senior) has signed "Cadno | Alaw, Brân" and Non "| Cadno, Alaw, Brân", so Huw's mark decides whether Cadno wins. Huw has commented on all three.

**1. A judge who moves the line, and undoes that by dragging, gives a disqualified poem a mark or takes one away.**
- Input: Huw has "Alaw | Cadno, Brân", and Cadno is disqualified, so he sees "Alaw | Brân". He presses "Move the line down", thinks again, and drags Brân back to "Not worthy". He sees "Alaw | Brân", as before, and signs. The secretary puts Cadno back and announces.
- Right: his list is "Alaw | Cadno, Brân", and the chair is withheld, as it is if he touches nothing. The ticket says that the poem "returns to where each judge had it". His line is back under Alaw, and nothing in his order forces Cadno over it. NOTES.md says that it "crosses back if they move the line back".
- Seen: his signed list is "Alaw, Cadno | Brân". Cy Rees is announced, on a mark that Huw never gave and wasn't shown.
- It also goes the other way. From "Alaw, Cadno | Brân" he moves the line up, drags Alaw back to "Worthy of the chair" and signs. Cadno comes back under the line, and the chair that it should win is withheld.

**2. A poem that's put back a second time can lose a mark that the judge signed for, or gain one.**
- Input: Huw has "Alaw | Cadno, Brân". Cadno is disqualified on Non's objection. Huw presses "Move the line down", and Cadno is put back. He sees "Alaw, Cadno, Brân |" and signs that, and the count gives Cadno the chair. Cadno is disqualified again, on Mair's objection. Huw takes his signature back, presses "Move the line up" to get "Alaw | Brân", and signs. Cadno is put back, and the result is announced.
- Right: "Alaw, Cadno | Brân", and Cy Rees wins. Huw last had Cadno above the line. By NOTES.md it keeps that side unless he draws the line over a poem that's above it, which he didn't. The same steps from "Alaw, Cadno, Brân |", without the first disqualification, do give that.
- Seen: "Alaw | Cadno, Brân", and the chair is withheld.
- It also goes the other way. From "Alaw, Cadno | Brân", with Cadno out, he moves the line up and places Alaw as worthy. Cadno is put back, and he signs "Alaw | Cadno, Brân". While it's out again he moves the line down and up, and it comes back worthy.

**3. The desk tells a judge that a comment won't be sent, and then it's sent.**
- Input: Huw has saved a comment on Cadno, which is then disqualified. He opens it. Under the comment, which he can no longer edit, the desk says "Its poet won't be sent this." He signs. The secretary puts Cadno back and announces.
- Right: the ticket wants the comment sent, so the desk mustn't promise otherwise for a poem that can come back. A judge may sign over a rough note or an accusation on the strength of it.
- Seen: Cy gets that comment, over Huw's name.

**4. Putting one poem back closes another that a judge is working on.**
- Input: Alaw is disqualified. Huw opens his desk, which shows Brân. Without having picked a poem from the list, he presses "Object to this poem" and types a reason. The secretary puts Alaw back.
- Right: Brân and his dialog stay open, since nothing about Brân has changed.
- Seen: the dialog closes, and the desk shows Alaw, with the same buttons. His reason is quoted in a notice, but its field is empty when he goes back to Brân.

### For the owner to decide
Each of these was seen, and is allowed by NOTES.md or README.md.
- **A judge's moves can change the rank of a poem that they can't see.** Huw has "Alaw, Cadno | Brân", and Cadno is out. He moves Alaw under the line and straight back, and signs. Cadno is put back first in his list. With Mair's "Alaw, Cadno | Brân" and Non's "Cadno, Alaw | Brân", Cy Rees wins in place of Ann Jones. Should a judge who changed their list while a poem was out have to sign again? That would also keep bugs 1 and 2 from reaching a result unseen.
- **One judge can keep a wrongly disqualified poem out.** If they signed without ranking it, the secretary can neither put it back nor release them, and isn't told which judge it is. A poem that the other two put first and found worthy stayed out, and the chair was withheld.
- **A disqualified poet can't withdraw.** They're told that the poem is already out. The secretary can put it back and announce at once, which publishes their name and poem with no chance to decline.
- **Remarks about a poem that has since gone out are published,** so they can tell everyone which pen name was disqualified.
- **A judge can enter their own competition from a second account,** even under the same name.
- **"Alaw" and "AIaw", with a capital i, can both enter,** and judges may mix them up.

## 2027-01-09, a second review, at commit 1d8f573

Two small bugs, and neither changes a count or gives a name away. The code is the same as in the review above, so its four bugs are still open. This one looked at everything but putting a poem back.

### What was tried
- In Chromium, against the built server: entering, revising, the terms, inviting, asking judges, the desk and announcing. That was with two tabs or devices, a slow or dead network, full storage, a session that ends, a phone's width, and plain HTTP under a local name. No judge could sign over an unsaved comment in the same browser, and no confirmation announced a count that had changed.
- 400 races between demoting, entering, changing terms, deleting, asking a judge and withdrawing an invitation. There was always one admin left, and nothing panicked. In scenes, a judge's call that arrived three minutes late undid nothing.
- Mail through a relay: accented addresses and domains, titles with control characters, and a restart just after announcing to 303 poets, who each got one mail.
- Fields of 12 to 303 poems, the largest with comments near the limit. No save of a judge's took over 40 ms, and every row of a result of 150 could be scrolled to.
- README.md's steps for starting it, and `stet release`. Its `--verify`, `stet deploy docker` and backups couldn't be tried, since they need tools that weren't installed.

### Bugs
**1. A poet is told that they can enter again, and their poem is deleted when they can't.**
- Input: ten seconds before the closing time, Bo presses "Withdraw", as he might to swap his poem for another. The dialog says "It will be deleted. You can enter again until entries close." He presses "Withdraw it" 30 seconds later.
- Right: he's warned or asked again before the poem goes, since he agreed on terms that no longer hold. He is warned if he opens the dialog after the closing time, and is asked again if the hand-over comes while it's open.
- Seen: the dialog keeps its words, though the screen behind it has changed to "Entries have closed." The poem is deleted, its words are no longer on the screen, and entering it again is refused.

**2. Started as README.md says, an invitation's link opens a blank page.**
- Input: in a fresh checkout, run the command under "Starting it", which is `stet run --watch` with an admin's address and password. Open the page on port 8081, sign in, and invite a judge under People. Open the link that's printed.
- Right: "Choose a password". Inviting three judges is one of README.md's first steps, and it says that each link is printed.
- Seen: the link is to port 8080, and the page there stays blank, with no message. The same link works if its port is changed to 8081 by hand, and so does one from `stet run` without `--watch`, or from the built server.

### For the owner to decide
Each of these was seen, and nothing in SPEC.md, NOTES.md or README.md rules it out.
- **A secretary who has seen the count can become a judge.** Gwen saw Alaw leading, and released Non, who had taken back her signature. An admin made Gwen a member and asked her to judge. She knew the other two lists, and hers gave Brân the chair.
- **A secretary can rule knowing what it does to the result.** One saw Cadno leading, upheld an objection to it, and then saw Alaw leading. They could then announce either of the two, by putting Cadno back or not.
- **A small field gives its losers away to the secretary.** With two entries, and only two accounts that aren't staff or judges, naming the winner shows whose the other poem is.
- **A poet can use someone else's real name as a pen name.** Bo entered as "Cy Rees", who has an account. The judges saw that name, and the result lists "Cy Rees" as not worthy, for good.
- **Nobody sees the winner's name before it's published for good.** Ann renamed herself "Buy pills at example.com" after the secretary had opened the count, and was announced by that. A typo would stay too.
- **The list of competitions leaves out the closing hour.** One that closes at 00:00 on 1 March says "by March 1, 2027", so a poet who comes that day is too late. Only the Overview gives the time, and the form for entering doesn't.
- **Escape discards a typed reason** for an objection or a disqualification, with no question or notice. The dialog for general remarks keeps its text.
- **An unsent poem stays in the browser after signing out,** with its pen name and its account's id. The page doesn't show it to the next person, but the browser's own tools do. README.md doesn't list this under "What it doesn't hide".
- **A very large field takes a lot of disk.** With 300 poems and under 5 MB of comments, saved at full speed, the data folder stayed at 470 MB. With 303 it reached 1.4 GB.
