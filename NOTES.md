# Notes

## Open questions for the owner

- **Does the spec's "spare capacity" include the pieces that a member already holds?** Here it does:
  it's the number of unfinished pieces that they can still finish, at whatever stage. So one number
  covers a member who drops out (0), one who can finish only some, and one who can take more. But a
  secretary who enters 1 to mean "one extra" has all but one of that member's pieces taken away.
  Counting only extra pieces would need a second field, for how many of their own they can finish.
- **Who pays for work on a piece that's canceled?** Here the cooperative does. The member keeps the
  pay for each completed stage, and isn't charged for the sheets that went into it.
- **What if the members can't finish the order between them?** Here the rest waits in the
  cooperative's store and the list says so. Members keep their own pieces first, so a half-made
  piece can wait while a member keeps an unstarted one, and draws new sheets for it. Swapping the
  two would save sheets, but cut that member's earnings.
- **Are sheets ever counted in parts?** Here they're whole, and all have one price.
- **Should a collected debt have a field of its own?** Here it comes off `advance`, which can't go
  below 0. A larger repayment takes the extra step in README.md, after which the list no longer
  shows the sheets that were paid for. A `repaid` field would keep that record.

## Rules that must always hold

1. Each completed stage is paid once, to the person who did it.
2. Every issued sheet is used, returned, transferred or charged for.
3. Nobody receives more work than their stated capacity.
4. Unstarted pieces are canceled before started ones, and the most advanced pieces are kept.
5. No piece is lost, and exactly as many are kept as the buyer wants.
6. No piece waits while a member has room for it.
7. Pay due or debt is what a member has earned, less their advance and their missing sheets.
8. Each member ends with the sheets that their work needs, and no sheet leaves the cooperative.
9. A later change credits no stage, and charges for no sheet, a second time.
10. An order is refused only for a mistake that it really has.

## Other rules

- A piece is more advanced if more of its stages are complete. A part-done stage earns nothing, and
  its sheets have to be entered as held, or they're charged for.
- Among equally advanced pieces, those in the store are canceled first, then those that their holder
  can't finish, and a member's own work last.
- Batches that tie share a cut in proportion to their sizes, by largest remainder, and an exact tie
  falls on the one listed first. Batches with the same holder and history count as one.
- A member keeps their own most advanced pieces, up to their capacity. Other pieces go, the most
  advanced first, to whoever has the most room left, or on a tie to the member listed first.
- A quantity above the number of pieces entered adds unstarted pieces.
- Finished pieces take no capacity, and stay with their holder for delivery, even one who drops out.
- A canceled piece that was started goes to the store. It stays in the revised order, so a later
  list shows it as canceled again, unless it's taken up. Even finished pieces can be canceled, so
  the quantity has to include any that were delivered.
- Spare sheets go to members who are short, in the order listed. The store takes back the rest, or
  supplies what's lacking. Its stock isn't tracked.
- A debt stays with the member who ran it up, and doesn't move with the work.
- An order is refused if it has no stages, a member whose name is blank or "(store)", two members
  with the same name, a batch with an unknown name or too many stages, a member who used and holds
  more sheets than were issued, or totals that could overflow 64 bits.
- Members' names count as the same if they differ only in case, in the kind or number of spaces, in
  how an accent was typed, or in invisible or control characters.
- Stages may have any names. If two look alike, or one is blank or looks like "(unstarted)", the
  list adds every stage's position, as in "paint (stage 3)".
- A batch has to spell a name exactly as the list of members does. An unknown JSON field is refused.
