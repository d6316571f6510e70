// What the page and the server agree on about a poet who couldn't enter again after withdrawing.

pub const closed_warning = "Entries have closed, so you can't enter again."

// The code of the refusal that a poet gets if they weren't warned. Its message is the warning.
pub const needs_warning = "needs_warning"
