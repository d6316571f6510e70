# Reviews

## 2027-01-09, at commit ed1cb6c

Four bugs, all about a poem that's put back. The first two change the result with no warning.

### What was tried
- On the built server, 100 random competitions against a count worked out separately, with withdrawals, disqualifications and poems put back. The judges worked at once, each put-back was sent four times at once and by people who may not, and the server was killed five times. Every table, winner and comment was right.
- Poems of 60,000 characters or nearly all blank lines, a field of 60, markup in names, pen names that differ only in accents' encoding or invisible characters, unknown ids, closing times in summer time and in 9999, and a relay that defers or refuses one address. Nothing was lost or slow, and nothing panicked.
- On the page: drafts across reloads, competitions and signing out, a poem going out or coming back under an open desk, and judges changing their lists while a poem is out.

### Bugs
Ann Jones is Alaw, Bo Evans is Brân and Cy Rees is Cadno. "|" is a judge's line. In 1 and 2, Mair (senior) has signed "Cadno | Alaw, Brân" and Non "| Cadno, Alaw, Brân", so Huw's mark decides whether Cadno wins. Huw has commented on all three.

**1. A judge who moves the line, and undoes that by dragging, gives a disqualified poem a mark or takes one away.**
- Input: Huw has "Alaw | Cadno, Brân", and Cadno is disqualified, so he sees "Alaw | Brân". He presses "Move the line down", thinks again, and drags Brân back to "Not worthy". He sees "Alaw | Brân", as before, and signs. The secretary puts Cadno back and announces.
- Right: his list is "Alaw | Cadno, Brân", and the chair is withheld, as it is if he touches nothing. The ticket says that the poem "returns to where each judge had it". His line is back under Alaw, and nothing in his order forces Cadno over it. NOTES.md says that it "crosses back if they move the line back".
- Seen: his signed list is "Alaw, Cadno | Brân". Cy Rees is announced, on a mark that Huw never gave and wasn't shown.
- It also goes the other way. From "Alaw, Cadno | Brân" he moves the line up, drags Alaw back to "Worthy of the chair" and signs. Cadno comes back under the line, and the chair that it should win is withheld.

**2. A poem that's put back a second time can lose a mark that the judge signed for, or gain one.**
- Input: Huw has "Alaw | Cadno, Brân". Cadno is disqualified on Non's objection. Huw presses "Move the line down", and Cadno is put back. He sees "Alaw, Cadno, Brân |" and signs that, and the count gives Cadno the chair. Cadno is disqualified again, on Mair's objection. Huw takes his signature back, presses "Move the line up" to get "Alaw | Brân", and signs. Cadno is put back, and the result is announced.
- Right: "Alaw, Cadno | Brân", and Cy Rees wins. Huw last had Cadno above the line. By NOTES.md it keeps that side unless he draws the line over a poem that's above it, which he didn't. The same steps from "Alaw, Cadno, Brân |", without the first disqualification, do give that.
- Seen: "Alaw | Cadno, Brân", and the chair is withheld.
- It also goes the other way. From "Alaw, Cadno | Brân", with Cadno out, he moves the line up and places Alaw as worthy. Cadno is put back, and he signs "Alaw | Cadno, Brân". While it's out again he moves the line down and up, and it comes back worthy.

**3. The desk tells a judge that a comment won't be sent, and then it's sent.**
- Input: Huw has saved a comment on Cadno, which is then disqualified. He opens it. Under the comment, which he can no longer edit, the desk says "Its poet won't be sent this." He signs. The secretary puts Cadno back and announces.
- Right: the ticket wants the comment sent, so the desk mustn't promise otherwise for a poem that can come back. A judge may sign over a rough note or an accusation on the strength of it.
- Seen: Cy gets that comment, over Huw's name.

**4. Putting one poem back closes another that a judge is working on.**
- Input: Alaw is disqualified. Huw opens his desk, which shows Brân. Without having picked a poem from the list, he presses "Object to this poem" and types a reason. The secretary puts Alaw back.
- Right: Brân and his dialog stay open, since nothing about Brân has changed.
- Seen: the dialog closes, and the desk shows Alaw, with the same buttons. His reason is quoted in a notice, but its field is empty when he goes back to Brân.

### For the owner to decide
Each of these was seen, and is allowed by NOTES.md or README.md.
- **A judge's moves can change the rank of a poem that they can't see.** Huw has "Alaw, Cadno | Brân", and Cadno is out. He moves Alaw under the line and straight back, and signs. Cadno is put back first in his list. With Mair's "Alaw, Cadno | Brân" and Non's "Cadno, Alaw | Brân", Cy Rees wins in place of Ann Jones. Should a judge who changed their list while a poem was out have to sign again? That would also keep bugs 1 and 2 from reaching a result unseen.
- **One judge can keep a wrongly disqualified poem out.** If they signed without ranking it, the secretary can neither put it back nor release them, and isn't told which judge it is. A poem that the other two put first and found worthy stayed out, and the chair was withheld.
- **A disqualified poet can't withdraw.** They're told that the poem is already out. The secretary can put it back and announce at once, which publishes their name and poem with no chance to decline.
- **Remarks about a poem that has since gone out are published,** so they can tell everyone which pen name was disqualified.
- **A judge can enter their own competition from a second account,** even under the same name.
- **"Alaw" and "AIaw", with a capital i, can both enter,** and judges may mix them up.
