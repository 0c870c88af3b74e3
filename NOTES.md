# Notes

## Open questions for the owner

- **Does a member's capacity include the pieces that they already hold?** Here it does: it's the
  number of unfinished pieces that they can still finish, at whatever stage. So one number covers a
  member who drops out (0), one who can finish only some, and one who can take more. If it were
  meant as "extra pieces", the secretary has to add the pieces in hand.
- **Who pays for work on a piece that's canceled?** Here the cooperative does. The member keeps the
  pay for each completed stage, and isn't charged for the sheets that went into it.
- **What if the members can't finish the order between them?** Here the rest waits in the
  cooperative's store and the list says so. Members keep their own pieces first, so a half-made
  piece can wait while a member keeps an unstarted one.
- **Are sheets ever counted in parts?** Here they're whole, and all have one price.

## Rules that must always hold

1. Each completed stage is paid once, to the person who did it.
2. Every issued sheet is used, returned, transferred or charged for.
3. Nobody receives more work than their stated capacity.
4. Unstarted pieces are canceled before started ones, and the most advanced pieces are kept.
5. No piece is lost, and exactly as many are kept as the buyer wants.
6. No piece waits while a member has room for it.
