# Notes

## Open questions
None.

## Rules that always hold
A poem is *out* if it has been disqualified, or withdrawn after the hand-over to the judges. A
secretary is *impartial* if they have neither a poem, in or out, nor a seat in the competition.

Names and parts
- The app never shows anyone who is behind a pen name, or whether someone else has entered. That
  goes for secretaries and admins too. The one exception is the winner, whose name is published.
- A competition has three different judges, of whom one is the senior judge. None of them has a poem
  in it, even one that's out.
- Only an impartial secretary runs a competition, which includes ruling on an objection, putting a
  poem back and announcing.

Accounts
- Once someone has joined, only they change their name.
- Nobody who has a poem, in or out, or has taken a seat, in a competition that isn't yet announced can
  invite, withdraw an invitation, disable, enable or change a role, even as an admin. That refusal is
  the same whoever it's aimed at, and nobody else is told of it.

Poems
- Only its poet enters or changes a poem, and only until entries close.
- A poet has one poem in a competition, and no two poems share a pen name.
- The theme and the line limit don't change under a poem that has been entered.
- Only its poet withdraws a poem, and they're first told what that will do. Until the hand-over it's
  deleted, and they're warned if they can't enter again, because entries have closed or they've been
  made a secretary. From then until the announcement, it's out for good. If what they were told is no
  longer true when the withdrawal arrives, nothing changes, and they're asked again.

Judging
- Only a judge changes their own ranking, line of worthiness, comments and remarks, and each thing
  that they save changes only that part of their work.
- A judge can sign only when they've ranked every poem that's still in once, and commented on each.
- A signature stands until its judge takes it back, which nobody else can do. Until then what they
  signed doesn't change and they can't be replaced, whatever is objected to, goes out or is put back.
- A poem's rank and mark are counted only from a list that its judge saw with that poem in it. So a
  move leaves each poem that's out unranked for that judge, even if they undo the move, and so does
  one made on a desk that still showed the poem as out. A *move* is anything that a judge does which
  changes the order or the line that they're shown, including placing a poem for the first time.

Objections
- Only a seated judge objects, to a poem that's still in, from the hand-over until the announcement.
  Each does so once for a poem, with a reason, even if they're released and seated again or the poem
  is put back.
- Only that judge and the impartial secretaries learn of an objection. A secretary can read a poem
  only while an objection to it waits.
- An objection is dismissed or upheld only while it waits. It lapses for good if its poem goes out or
  its judge is released.

A poem that's out
- A poem goes out only by its own poet's withdrawal, or by a judge's objection that's upheld.
- It never wins, and the count is just what the three signed lists would give if it had never been
  in them. The poems under it move up a rank, and keep their order and their side of the line.
- It can't be moved or commented on, and its poet gets no comments. Only they are shown the
  secretary's reason for disqualifying it.
- Only a disqualified poem is put back, and not while any judge's signed work lacks a rank or a
  comment for it. It returns with its comments, to where it was for each judge who has made no move.
  The ruling is overturned, its reason is deleted, and the result doesn't say that it was ever out.

The result
- It's announced only when all three judges have signed and no objection waits.
- The winner is the poem with the lowest total of ranks, among those that at least two judges marked
  as worthy. Equal totals follow the senior judge's order. The name that's announced is its poet's.
- The chair is withheld just when no poem that's still in has two marks. Wherever the app says why,
  it speaks only of those poems, in words that don't show whether one that's out was found worthy.
- What's published is the winner's name and poem, the judges' general remarks, and each judge's ranks
  and marks by pen name. Other poems, their titles and all comments stay private. Of the poems that
  are out, it says only how many were disqualified and how many withdrawn.
- Once it's announced, nothing about the competition changes. Wherever it names a judge or the winner,
  it gives the name that they had at the announcement.

Who may see what

| | Sees |
|-|-|
| Anyone, signed in or not | Each competition's terms and seated judges, and what's published |
| A poet | Their own poem, and whether it's out. After the announcement, the comments on it, which no other poet sees |
| A judge | The poems under their pen names, once they're handed over, and which are out. Their own ranking, comments and objections, and no other judge's ranking until the announcement |
| A secretary or an admin | The accounts, how many poems are in, and who has signed. Each waiting objection, with its poem. Until the announcement, the disqualified poems' pen names. Once all three have signed, and while none waits, the count by pen name |

## Other rules
People
- Someone who is asked to judge and has a poem in is refused when they try to take the seat, and only
  they are told why.
- Secretaries and admins can't enter or take a seat. Someone who is made one keeps the poem or the seat
  that they have, and a former secretary may enter.
- Staff who are competing or judging see the People screen, which says why they can't change an
  account and offers no change.
- People can correct their own name, though not to their pen name until the result is announced.
  Competitions that aren't yet announced follow the correction.

Entries
- The list of competitions, the Overview and the form for entering give the closing date and time, by
  the reader's own clock.
- Only secretaries see the number of entries until the hand-over. It's public from then on, and
  includes the poems that are out.
- A competition that has no poems can't be handed over. It can be extended or deleted.
- A pen name is used once, in any competition, even if its poem is out. It can't be the poet's own
  name. Capitals, extra spaces and invisible characters don't make a name different. One that has a
  control character, a direction mark or a blank symbol is refused.
- Any of Unicode's line endings ends a line. Blank lines don't count toward the line limit.
- Text that has only spaces or invisible characters is blank. It's refused as a name, a title, a theme,
  a poem or a reason, and is no comment, so it doesn't let a judge sign.

Judging
- A poem's rank is its place in a judge's whole list, counting the poems below the line too.
- The page doesn't let a judge sign while a move is still being saved, or over a comment or general
  remarks that they've typed and not saved.
- A judge who is replaced loses their ranking and comments.
- The reason for an objection or a disqualification can be as long as a comment.
- A judge can read a poem that's out, and the comment that they'd saved on it. While the poem can be
  put back, they're told that the comment will be sent if it is, and its poet is told that it can be.
- The page asks before it disqualifies a poem or puts one back, and putting back needs no reason. If
  the poem has been put back and disqualified again since the secretary saw it, they're asked again.
- If no poem is left, the judges can sign, and the chair is withheld.

Mail
- Judges are mailed when they're asked and when the poems are ready, and those who are seated when a
  poem goes out or is put back. The impartial secretaries are mailed at each objection. A poet is
  mailed if their poem is disqualified or put back, and at the announcement if it's in.
- No mail has a pen name, a comment, a reason, a ruling or the result in it.
