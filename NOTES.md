# Notes

## Open questions
- **Has a dish "run out" if the table still has another batch of it on the way?** Here it has, if the
  pantry can't make a portion. "The table gets none of the dish" is read as being about its new dishes,
  since that line is all I know of the pantry.

## Rules that must always hold
1. A cook does one hands-on step at a time, and no pan, burner or oven shelf has two dishes at once.
2. A dish only cooks if it has the cook, the heat and the pan that each of its steps needs.
3. A table is served only when every batch is ready and unspoiled, with a portion for each guest, and
   each portion is paid for once.
4. If I follow the suggested starting times, they fit around the work that's already under way, and
   the table is served when I was told it would be.
5. Every portion that I prepare is eaten, kept for tomorrow or on the waste bill.
6. Better reviews never bring a smaller crowd, and a longer wait never brings a better review by
   itself. A later meal may review better by being fresher, letting down fewer guests or being held.
7. A command that's refused changes nothing.
8. A table leaves for lack of food only if no choice of dishes would feed it, even one that changes a
   companion's order that hasn't begun.
9. Handing on a step never gives a cook two things at once, or changes when a table that's been started
   lands. It may change the suggestion for a dish with no starting time.
10. No dish is ever booked on a cook or a piece of equipment that I don't have that night, and all these
    rules hold in every kitchen that I can have.
11. Buying, selling, trading, hiring and dismissing never bring me back to the same kitchen and crew with
    more money from those deals. Within one afternoon, they bring me back to exactly the same money.
12. The kitchen is always within its limits, and my prep always fits the afternoon.
13. A trade never changes how many burners I have in all.
14. A trade that the forecast offers is accepted, at the cost shown, if I have the money.
15. The deal that I've just made is never too dear to undo that afternoon, and a day's deals, taken
    together, never make or deepen a debt.
16. The crowd never falls after an average above four stars, or grows after one below four.
17. A dish is never said to have run out while a portion of it could be made.

## Other rules
The game's `help` gives the commands and how reviews are scored, and `recipes` gives the dishes.

- A dish that has begun runs through its steps with no pause, so it's only started if all of them
  can be booked. Until a step begins, the kitchen may give it to another cook, burner or pan.
- A batch is portions of one dish for one table, in one pan. Nothing else is ever shared.
- Each extra portion of a batch adds a minute to its first step. A party has one to four guests.
- A suggestion lands the table as soon as it can, and starts each dish as late as it can. Of the
  ways to land then, it prefers one in which none of the dishes that it starts is tired. It allows for
  what's booked, but not for other tables' suggestions, and none is made if the table would have left
  by then.
- A delayed table is said to wait for whichever kind of cook or equipment would hold it up longest by
  itself. Others may add to the wait.
- Guests order the same in any kitchen, even what it can never land together. The order isn't changed,
  and that table walks out in the end. Once a dish of it is started, the warning may be about spoiling
  instead.
- If not even an idle kitchen could land an order, I'm told where to put a cook, if moving cooks would
  do. Otherwise I'm told which kinds of equipment it would take more of.
- A table is served by itself, in the first minute that it can be, even the one in which it would leave.
- Within a minute, tables are dealt with in order of arrival, so one can't use the food that a later
  table gives back in that minute.
- A hold stalls a table with bread. Its wait stops counting for a while, and none of its dishes may
  begin until then. It takes back those that haven't begun, and costs $2 a guest. It's refused once
  they've all begun.
- A cook who's moved hands each coming step to a colleague who's at its station and free for all of
  it, finishes the rest, and then takes two minutes to change over. The steps are offered again after
  each later move, and whenever work is called off, until no more can be handed on. No step changes
  its minutes, and none that has begun changes hands.
- The steps are those that `recipe` shows, so searing and plating scallops are handed on separately.
  Unless a cook is moved, whoever sears them plates them too, and the board draws that as one stretch.
- Two moved cooks don't trade steps. If each is staying for one that only the other could take, both stay.
- Cooks keep their stations from one day to the next.
- Ingredients are set aside when a table orders, and go back if it leaves before the dish begins. A
  guest isn't offered a dish that would leave a companion with nothing, and a party that can't all be
  fed leaves at once.
- A batch that spoils or is binned has to be started again, from new ingredients. If there aren't
  enough for all of it, each of its guests takes a portion of anything on the menu that can still be
  made, and the news says how many of each. The choice lets down the fewest guests. Among those, it
  prefers a single dish that the table doesn't have yet, then one that needs no second batch, then the
  fewest dishes, and then what's first on the menu.
- If there's no such choice, the table's batches that haven't begun are taken back, and their guests
  choose again too. The whole table leaves if even that won't feed it. Batches that spoil in the same
  minute are replaced one at a time, from the top of the ticket.
- In either case, the news says that the lost dish has "run out" only if none of the table's new dishes
  is that one, and not one portion could be made once they're set aside. Otherwise it has "run low".
  That's judged from the pantry at that moment. Portions that are already cooking or set aside, for this
  table or another, don't count, though their ingredients may come back later.
- Portions that are added or made again join the table's batch of that dish that hasn't begun, which
  loses any starting time. If it has begun, they're a second batch, with its own cook, heat, pan and
  row, and the table waits for both.
- `start TABLE DISH` means the batch that hasn't begun. `bin TABLE DISH` means, of those that have
  begun, the one that would spoil first, or on a tie the one begun first.
- Scallops and mussels are plural wherever they're spoken of.
- Who was let down is judged by the plates that are served, which the guests share out as suits them.
- A table that leaves unfed pays nothing, and gives one star.
- The afternoon has 300 minutes of prep, and 100 more for each hired cook. Prep can be revised freely
  until opening. Braise, cheese, stock and dough keep for any number of days, and other leftovers go on
  the waste bill. Ingredients are paid for once, at the end of the day that they're prepared, so prep
  takes nothing from what's in hand for a deal.
- The game begins with $500 and 18 guests. Wages are $200 a night, and $70 more for each hired cook.
  The crowd stays between 8 and 60, and arrives between 19:00 and 20:00.
- A purchase that's both over a limit and too dear is refused for the limit. Front and back burners
  share a limit, but are different kinds when a deal is undone.
- A burner that's sold and one of the other kind that's bought in the same afternoon count as a trade,
  and come to $100. So the second of those deals costs or brings $300, and so does undoing either half
  of a trade.
- Trading back on the same afternoon returns the $100. Otherwise a trade is free if it gives up a burner
  that I bought today, or brings back one that I sold today.
- Once the doors have opened, the day's deals are final, so `shop` gives tomorrow's prices. A burner
  that was bought today is then shown as selling for half.
- The line under the forecast is about the bar that's marked as the bottleneck, even when a station is
  empty. It's about an empty station only if there are no bars. It's given even if I can't afford it. Of
  Dee and Eli it names the cheaper, or Dee.
- That line only offers a move when Dee and Eli are both hired, and the other station would still be
  the less busy.
- It only offers a trade when I have six burners, and the other kind, with one fewer, would show a lower
  percentage than the bottleneck does now, and I'd still have one. A kind with no bar counts as 0%.
  Otherwise, with six, it names the limit.
- A trade that would take my last burner of a kind is refused for that, even if it's also too dear.
- The report's average counts a critic's review three times. It's rounded to a tenth, so the crowd can
  move a little after one that's shown as 4.0.
- In the report's chart, a moved cook counts at the old station only while working there. If no dish
  began, the report says "Nothing was cooked tonight." in place of the chart and its heading.
- The report's profit leaves out the day's deals. Their total has its own line, unless it's zero.
- No sum of money pushes a line past 80 columns. The words are wrapped.
- There's no ending and no save. Days go on until the player quits, even in debt.
