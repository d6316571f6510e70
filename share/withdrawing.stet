// What a withdrawal does depends on when it arrives. There are three periods.
//
// 1. While entries are open, `entries.withdraw` deletes the poem, and its poet can enter again. One
//    who has been made a secretary can't, and so is treated as in the next period.
// 2. From the closing time until the hand-over, `entries.withdraw` still deletes it, but only if
//    its poet has been warned that they can't enter again.
// 3. From the hand-over until the announcement, `entries.withdraw_late` puts it out for good. So
//    "late" means after the hand-over, and not after the closing time.
//
// A call that arrives in a later period than its poet was told of is refused, and changes nothing.

pub const closed_warning = "Entries have closed, so you can't enter again."

// The code of the refusal that a poet gets if they weren't warned. Its message is the warning.
pub const needs_warning = "needs_warning"
