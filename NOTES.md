# Notes

## Open questions
None.

## Rules that always hold
Names
- The app never shows anyone who is behind a pen name, or whether someone else has entered. That
  goes for secretaries and admins too. The one exception is the winner, whose name is published.
- Nobody both judges a competition and has a poem in it. Nobody who does either can run it.
- A poet whose poem is out still counts as having one in, here and under Accounts.

Accounts
- Once someone has joined, only they change their name.
- Nobody who has a poem in, or has taken a seat in, a competition that isn't yet announced can change
  another person's account, even as an admin. That covers inviting, withdrawing an invitation,
  disabling, enabling and changing a role.
- That refusal is the same whoever it's aimed at, and nobody else is told of it.

Poems
- Only its poet can enter or change a poem, and only until entries close.
- Only its poet can withdraw a poem. Until the hand-over that deletes it, even after the closing
  time. From then until the announcement, it puts the poem out.
- A poem is never deleted on a promise that its poet can enter again, once entries have closed.
- A poet has one poem in a competition, and no two poems share a pen name.
- The theme and the line limit don't change under a poem that has been entered.

Judging
- A competition has three different judges, of whom one is the senior judge.
- Only a judge can change their own ranking, line of worthiness and comments.
- Each thing that a judge saves changes only that part of their work. So their remarks stay until they
  change them, and saving those moves no poem or line.
- A judge can sign only when they've ranked every poem that's still in once, and commented on each.
- What a judge has signed doesn't change, and they can't be replaced, unless they take their
  signature back. A poem that goes out is only passed over in it, until it's put back.
- Only a judge takes back their own signature.
- A poem's rank and mark are counted only from a list that its judge saw with that poem in it.

Objections
- Only a seated judge objects, to a poem that's still in, from the hand-over until the announcement.
  Each does so once for a poem, with a reason, even if they're released and seated again or the poem
  is put back. That leaves their ranking, comments and signature alone.
- Only that judge and the secretaries who may run the competition learn of it.
- Only one of those secretaries dismisses or upholds it, and only while it waits. It lapses if its
  poem goes out or its judge is released.
- A secretary can read a poem only while an objection to it waits.

A poem that's out
- A poem goes out only by its own poet's withdrawal, or by a judge's objection that a secretary
  upholds, and never after the announcement. A withdrawn poem stays out.
- It never wins, and the count is just what the three signed lists would give if it had never been
  in them. The poems under it move up a rank, and keep their order and their side of the line.
- It can't be moved, commented on or objected to. Signatures stand.
- Its poet gets no comments. Only they are shown the secretary's reason for disqualifying it, and
  they aren't shown who objected or why.

Putting a poem back
- Only a secretary who may run the competition puts a poem back, only a disqualified one, and never
  after the announcement. That shows nobody who is behind its pen name.
- If a judge moves any poem or their line while it's out, even if they move it back, it comes back
  unranked for them, with their comment. Commenting, signing, and another poem going out or coming
  back aren't moves.
- It isn't put back while any judge's signed work lacks a rank or a comment for it. So a judge who
  won't take their signature back can keep it out.
- It's then in, like any other. For a judge who moved nothing, it returns to where they had it, with
  their comment, and the poems under it move down a rank. Signatures stand.
- The ruling that disqualified it is overturned, and the reason is deleted. Objections that lapsed
  stay lapsed. The result doesn't count it as disqualified, or say that it ever was.

The result
- Only a secretary can announce it, and only when all three judges have signed and no objection waits.
- A poem needs at least two judges' marks of worthiness to win.
- Among those poems, the lowest total of ranks wins. Equal totals follow the senior judge's order.
- The chair is withheld just when no poem that's still in has two marks. So a worthy poem wins over an
  unworthy one that has a better total.
- Wherever the app says why a chair is withheld, it speaks only of the poems that are still in, in
  words that don't show whether one that's out was found worthy.
- What's published is the winner's name and poem, the judges' general remarks, and each judge's ranks
  and marks by pen name. Other poems, their titles and all comments stay private. Of the poems that
  are out, it says only how many were disqualified and how many withdrawn.
- The name that's announced is that of the winning poem's poet.
- Once it's announced, nothing about the competition changes. Wherever it names a judge or the winner,
  it gives the name that they had at the announcement.

Who may see and do what

| | Sees | Does |
|-|-|-|
| Anyone, signed in or not | Each competition's terms and seated judges, and what's published | Joins |
| A poet | Their own poem, and whether it's out. After the announcement, the comments on it, which no other poet sees | Enters, revises and withdraws a poem |
| A judge | The poems under their pen names, once entries are handed over, and which are out. Their own ranking, comments and objections, and no other judge's ranking until the announcement | Takes their seat, ranks, draws the line, comments, objects and signs |
| A secretary | The accounts, how many poems are in, and who has signed. Each waiting objection, with its poem. Until the announcement, the disqualified poems' pen names. Once all three have signed, and while none waits, the count by pen name | Opens a competition, asks the judges, closes entries, rules on objections, puts a poem back and announces |
| An admin | The same as a secretary | The same, and makes secretaries |

## Other rules
- A secretary asks someone to judge, and that person then takes the seat. Someone who has a poem in
  is refused at that point, and only they are told why.
- Secretaries and admins can't enter or take a seat. Someone who is made one keeps the poem or the seat
  that they have, and a former secretary may enter.
- Staff who are competing or judging still see the People screen, which says why they can't change an
  account and offers no change. Only being asked to judge doesn't count.
- A judge who is replaced loses their unsigned ranking and comments.
- Entries stop at the closing time. The judges get the poems when the secretary hands them over,
  which may be early, and can't be undone. Until then the closing time can be moved.
- The list of competitions, the Overview and the form for entering give the closing date and time, by
  the reader's own clock.
- A pen name is used once, in any competition, since a winner's is no longer a secret. It can't be
  the poet's own name. Capitals, extra spaces and invisible characters don't make a name different.
  One that has a control character, a direction mark or a blank symbol is refused. The pen name of a
  poem that's out stays used.
- People can correct their own name, though not to their pen name until the result is announced.
  Competitions that aren't yet announced follow the correction.
- A result that an earlier release saved without its judges' names keeps the ones that they had when
  this release first started.
- Any of Unicode's line endings ends a line. Blank lines don't count toward the line limit.
- Text that has only spaces or invisible characters is blank. It's refused as a name, a title, a theme,
  a poem or a reason, isn't a line, and is no comment, so it doesn't let a judge sign.
- The reason for an objection or a disqualification can be as long as a comment.
- The page asks before it puts a poem out. A withdrawal that was confirmed as a deletion, and arrives
  after the hand-over, is refused, so that the poet is asked again.
- A poet who couldn't enter again, because entries have closed or they've been made a secretary, is
  warned before their poem is deleted. If that's so by the time that an unwarned withdrawal arrives,
  nothing is deleted, and they're asked again with the warning.
- The page asks before it puts a poem back, and needs no reason. If the poem has been put back and
  disqualified again since the secretary saw it, they're refused and asked again.
- A judge can still read a poem that's out, and the comment that they'd saved on it. While the poem
  can still be put back, they're told that the comment will be sent if it is, and its poet is told
  that it can be.
- Placing a poem for the first time is a move. Dropping one where it already is, or drawing the line
  where it already is, isn't. A poem that a judge hadn't ranked comes back unranked.
- A move that was made on a desk that still showed a poem as out counts as made while it was out.
- A secretary who can't put a poem back is told that a judge has signed without it, and not which.
- If no poem is left, the judges can still sign, and the chair is withheld.
- The page doesn't let a judge sign while a move is still being saved, or over a comment or general
  remarks that they've typed and not saved.
- A poem's rank is its place in a judge's whole list, counting the poems below the line too, but
  not those that are out.
- A secretary sees the number of entries grow, to decide on an extension. It's public once they're
  handed to the judges, and doesn't drop when a poem goes out.
- A competition that has no poems can't be handed over. It can be extended or deleted.
- Judges are mailed when they're asked and when the poems are ready, and those who are seated when a
  poem goes out or is put back. The secretaries who may run a competition are mailed at each
  objection. A poet is mailed if their poem is disqualified or put back, and at the announcement if
  it's in.
- No mail has a pen name, a comment, a reason, a ruling or the result in it.
