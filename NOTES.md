# Notes

## Open questions
SPEC.md is a short brief, so these are decided here, and the owner may want them otherwise.

- **What does holding a table do?** Here the waiter stalls it with bread. Its wait stops counting
  for a while, and none of its dishes may begin until then.
- **May a pan be shared on purpose?** Here one table's portions of one dish cook in one pan. Nothing
  else is ever shared.
- **Does the game end, or get saved?** Neither. Days go on until the player quits, even in debt.

## Rules that must always hold
1. A cook does one hands-on step at a time, and no pan, burner or oven shelf has two dishes at once.
2. A dish only cooks if it has the cook, the heat and the pan that each of its steps needs.
3. A table is served only when all its dishes are ready, and never gets a spoiled plate.
4. If I follow the suggested starting times, they fit around the work that's already under way, and
   the table is served when I was told it would be.
5. Every portion that I prepare is eaten, kept for tomorrow or on the waste bill.
6. Better reviews never bring a smaller crowd, and a longer wait never brings a better review.
7. A command that's refused changes nothing.
