# Notes

## Rules that must always hold
These hold in every kitchen that I can have.

1. A table is served only when every batch is ready and unspoiled, with a portion for each guest.
2. A cook does one hands-on step at a time, and no pan, burner or oven shelf has two batches at once.
3. A dish only cooks if each of its steps has the cook, the heat and the pan that it needs, from those
   that I have that night.
4. If I follow the suggested starting times, they fit around the work that's already under way, and
   the table is served when I was told it would be, even if a step is handed on to another cook.
5. A table leaves for lack of food only if no choice of dishes would feed it, even one that changes a
   companion's order that hasn't begun.
6. A dish is never said to have run out while a portion of it could be made.
7. Every portion that I prepare is eaten, kept for tomorrow or on the waste bill, and is paid for once.
8. A longer wait never brings a better review by itself. A later meal may review better by being
   fresher, letting down fewer guests or being held.
9. Better reviews never bring a smaller crowd. It never falls after an average above four stars, or
   grows after one below four.
10. The kitchen is always within its limits, a trade never changes how many burners I have in all, and
    my prep always fits the afternoon.
11. Deals never bring me back to the same kitchen and crew with more money from those deals. Within one
    afternoon, they bring me back to exactly the same money.
12. The deal that I've just made is never too dear to undo that afternoon, and a day's deals, taken
    together, never make or deepen a debt.
13. A trade that the forecast offers is accepted, at the cost shown, if I have the money.
14. A command that's refused changes nothing.

## Other rules
The game's `help` gives the commands and how reviews are scored, and `recipes` gives the dishes.

### Days and prep
- The crowd stays between 8 and 60, and arrives between 19:00 and 20:00, in parties of one to four.
- Prep can be revised freely until opening. It's paid for at the end of that day, so it takes nothing
  from what's in hand for a deal. Braise, cheese, stock and dough keep for any number of days.

### Tables and suggestions
- Ingredients are set aside when a table orders, and go back if it leaves before the dish begins. A
  guest isn't offered a dish that would leave a companion with nothing, and a party that can't all be
  fed leaves at once.
- A dish that has begun runs through its steps with no pause, so it's only started if all of them
  can be booked. Until a step begins, the kitchen may give it to another cook, burner or pan.
- Each extra portion of a batch adds a minute to its first step.
- A suggestion starts each dish as late as it can. Of the ways to land soonest, it prefers one in which
  none of the dishes that it starts is tired. It allows for what's booked and where the cooks are, but
  not for other tables' suggestions, and none is made if the table would have left by then.
- A delayed table is said to wait for whichever kind of cook or equipment would hold it up longest by
  itself. Others may add to the wait.
- If not even an idle kitchen could land an order, I'm told where to put a cook, if moving cooks would
  do. Otherwise I'm told which kinds of equipment it would take more of, and the table keeps its order
  and walks out in the end. While a dish of it is started, the warning may be about spoiling instead.
- A hold takes back the starting times of the table's dishes that haven't begun, and costs $2 a guest.
  It's refused once they've all begun.
- A table is served in the first minute that it can be, even the one in which it would leave.
- Within a minute, tables are dealt with in order of arrival, so one can't use the food that a later
  table gives back in that minute.

### A lost dish
- A batch that spoils or is binned is dealt with in the first of these ways that can be done. Batches
  that spoil in the same minute are dealt with one at a time, from the top of the ticket.
  1. It's made again, from new ingredients.
  2. Each of its guests takes a portion of anything on the menu that can still be made.
  3. The table's batches that haven't begun are taken back, and their guests choose again too.
  4. The whole table leaves.
- A new choice lets down the fewest guests. Among those, it prefers a single dish that the table doesn't
  have yet, then one that needs no second batch, then the fewest dishes, and then what's first on the
  menu.
- New portions have to be started. They join the table's batch of that dish that hasn't begun, which
  loses any starting time. If it has begun, they're a second batch, with its own cook, heat, pan and
  row, and the table waits for both. Of the batches that have begun, `bin TABLE DISH` means the one that
  would spoil first, or on a tie the one begun first.
- The news of a new choice says how many there are of each dish. The lost dish has "run out" if none of
  the new dishes is that one, and the pantry can't make a portion once they're set aside. Otherwise it
  has "run low". Portions that are already cooking or set aside don't count, even if they're another
  batch for the same table.

### Moving a cook
- A cook who's moved hands each coming step to a colleague who's at its station and free for all of
  it, finishes the rest, and then changes over. The steps are offered again after each later move, and
  whenever work is called off, until no more can be handed on. Two moved cooks don't trade steps, so if
  each is staying for one that only the other could take, both stay.
- Searing and plating scallops are handed on separately. Otherwise one cook does both, which the board
  draws as one stretch.

### Deals
- The day's deals in burners are priced by what has changed since the morning. Each burner that has
  given way to one of the other kind counts as a $100 trade, whichever deals did it, and the rest count
  as bought or sold. A deal costs what it adds to that total. So a sale or a purchase that completes a
  trade, or undoes half of one, comes to $300. A trade is free if it gives up a kind that I've gained
  today, or brings back one that I've lost, and it returns $100 if it does both.
- A deal is too dear only if it would leave me both below $0 and below what I had this morning. So in
  debt I can still sell, dismiss and open, and spend what that day's deals have raised.
- A deal that would pass a limit, or take my last of a kind, is refused for that, even if it's also too
  dear.
- Once the doors have opened, `shop` gives tomorrow's prices, so a burner that was bought today is shown
  as selling for half.

### The forecast
- The advice is about the bar that's marked as the bottleneck, even when a station is empty, and any
  warning of an empty station follows it. It's about that station only if there are no bars. It's given
  even if I can't afford it.
- For a station, it names the cheaper of Dee and Eli to hire, or Dee on a tie. It only offers a move
  when both are hired, and the other station would still be the less busy.
- It only offers a trade when I have six burners, and the other kind, with one fewer, would show a lower
  percentage than the bottleneck does now, and I'd still have one. A kind with no bar counts as 0%.
- If it has nothing to offer, it names the limit.

### The report and the screen
- A table that leaves unfed pays nothing. A party that was turned away has a review, but no timeline.
- Who was let down is judged by the plates that are served, which the guests share out as suits them.
- The average of the reviews is rounded to a tenth, so the crowd can move a little after one that's
  shown as 4.0.
- In the chart, a moved cook counts at the old station only while working there. If no dish began, the
  report says "Nothing was cooked tonight." in place of the chart and its heading.
- The profit leaves out the day's deals. Their total has its own line, unless it's zero.
- Scallops and mussels are plural wherever they're spoken of.
