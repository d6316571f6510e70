// The three judges' seats. The senior judge's order settles a tie.
pub table Seat | label: Str {
  senior       | "Senior judge"
  second       | "Second judge"
  third        | "Third judge"
}
