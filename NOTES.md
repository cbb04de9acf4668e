# Notes

## Open questions
SPEC.md is a short brief, so these are decided here, and the owner may want them otherwise.

- **What does holding a table do?** Here the waiter stalls it with bread. Its wait stops counting
  for a while, and none of its dishes may begin until then.
- **May a pan be shared on purpose?** Here one table's portions of one dish cook in one pan. Nothing
  else is ever shared.
- **Does the game end, or get saved?** Neither. Days go on until the player quits, even in debt.
- **May a later meal do better by being fresher?** Here it may, as when a tired plate is made again
  and the table is still served in time. A held table can also eat later and review better, since
  the hold isn't counted. Rule 6 is read as being about the wait itself.
- **Should a table leave over a lost dish while there's still food?** Here it does, unless one dish
  that it doesn't have yet can feed all of the lost dish's guests. They could instead have more of a
  companion's dish, or split between two.
- **Should a moved cook's steps be handed on later?** Here they're offered to colleagues just once,
  at the move. So in a swap, moving the counter's only cook first can keep them there for a quarter of
  an hour, where the other order takes two minutes.

## Rules that must always hold
1. A cook does one hands-on step at a time, and no pan, burner or oven shelf has two dishes at once.
2. A dish only cooks if it has the cook, the heat and the pan that each of its steps needs.
3. A table is served only when all its dishes are ready, with a portion for every guest, and never
   gets a spoiled plate.
4. If I follow the suggested starting times, they fit around the work that's already under way, and
   the table is served when I was told it would be.
5. Every portion that I prepare is eaten, kept for tomorrow or on the waste bill.
6. Better reviews never bring a smaller crowd, and a longer wait never brings a better review.
7. A command that's refused changes nothing.

## Other rules
The game's `help` gives the commands and how reviews are scored, and `recipes` gives the dishes.

- A dish that has begun runs through its steps with no pause, so it's only started if all of them
  can be booked. Until a step begins, the kitchen may give it to another cook, burner or pan.
- Each extra portion of a dish adds a minute to its first step. A party has one to four guests.
- A suggestion lands the table as soon as it can, and starts each dish as late as it can. Of the
  ways to land then, it prefers one in which none of the dishes that it starts is tired. It allows for
  what's booked, but not for other tables' suggestions, and none is made if the table would have left
  by then.
- A delayed table is said to wait for whichever kind of cook or equipment would hold it up longest by
  itself. Others may add to the wait.
- A table is served by itself, in the first minute that it can be, even the one in which it would leave.
- A hold takes back the table's dishes that haven't begun, and costs $2 a guest. It's refused once
  they've all begun.
- A cook who's moved hands coming steps to a free colleague, finishes the rest, and then takes two
  minutes to change over. Cooks keep their stations from one day to the next.
- Ingredients are set aside when a table orders, and go back if it leaves before the dish begins. A
  guest isn't offered a dish that would leave a companion with nothing, and a party that can't all be
  fed leaves at once.
- A dish that spoils or is binned has to be started again, from new ingredients. If they've run out,
  its guests all take one dish that the table doesn't have yet, whichever lets down the fewest. The
  whole table leaves if there's none.
- Who was let down is judged by the plates that are served, which the guests share out as suits them.
- A table that leaves unfed pays nothing, and gives one star.
- The afternoon has 300 minutes of prep, which can be revised freely until opening. Braise, cheese,
  stock and dough keep for any number of days, and other leftovers go on the waste bill. Ingredients
  are paid for once, on the day that they're prepared.
- The game begins with $500 and 18 guests. Wages are $200 a night. The crowd stays between 8 and 60,
  and arrives between 19:00 and 20:00.
