# Everything Lands Together

Run a small restaurant kitchen, one typed line at a time. You begin with three cooks, two front
burners, two back burners, two oven shelves and nine pans. All of a table's dishes must go out at once.

    stet release
    out/main             # or `out/main --seed 1`, which brings the same guests each time

## Playing
In the **afternoon**, write a menu and prepare its ingredients. The forecast shows which burners or
cooks that menu will strain. Guests come wanting meat, fish or veg, and most leftovers don't keep.

During **service**, a turn is three minutes. Take the suggested starting times or choose your own,
hold a table with bread so that another can go first, or move a cook to the other station. A soufflé
spoils after two minutes on the pass, and a stew after twenty. A dish that's lost is made again, or if
it has run out, its guests take whatever is left, which may mean a second batch of a companion's dish.

The **night ends** with each table's timeline and review, the waste bill, and tomorrow's crowd.

With `--seed 1`, type `menu steak bream risotto`, `prep auto` and `open`:

    Table 1: 2 guests, relaxed. Hopes to eat by 19:32, and leaves at 19:48.
      steak    suggest 19:03  ready 19:15, holds 6
      risotto  suggest 19:00  ready 19:15, holds 5
      'start 1' lands it at 19:15.

Then type `start 1`, and `wait` for the next table. `help` lists the rest.

## Growing the kitchen
A line under the forecast says what would ease the bottleneck, and `shop` lists what you have and what
each deal would come to. Deals are made in the afternoon, are paid for at once, and last from day to day.

`buy THING` adds one, and `sell THING` gives one up for half its price. You keep at least one of each.

| THING | Price | Most |
|-|-|-|
| front, back | $400 | six burners in all |
| oven | $300 | four shelves |
| skillet, pot, tray | $60 | five of each |

`trade back front` gives up a back burner for a front one, for $100, and `trade front back` goes the other
way. It works with six burners too, and then the forecast offers it if it would help. Selling one kind
and buying the other in the same afternoon counts as a trade, and comes to the same $100.

`hire COOK STATION` takes on Dee or Eli for $200. Each adds $70 to a night's wages, and 100 minutes to
the afternoon. `dismiss COOK` lets one of them go with no refund, if today's prep would still fit.

A deal is too dear only if it would leave you both below $0 and below what you had this morning. So in
debt you can still sell, dismiss and open, and spend what that day's deals have raised.
Until `open`, undoing one of the day's deals undoes its money exactly. So trading back returns the $100,
and a trade that only changes which burner you bought or sold today is free. Sell and trade with care:
some orders can't land together in a small kitchen, and guests still place them.

## What's proved
A *batch* is one table's portions of a dish, cooked together in one pan.

**Deals and prep**
- The equipment is always within its limits, and you always have Ana, Bo and Cal.
- Deals that bring you back to the same kitchen and crew never leave you with more money, apart from
  the nights' profits. If the doors haven't opened in between, they leave exactly the same.
- A day's deals, taken together, never make or deepen a debt. A deal that the limits allow is refused
  for money just when it would break that rule. If it's refused, it changes nothing.
- The deal that you've just made can be undone that afternoon, for exactly its money, unless it was a
  hire and your prep has come to need that cook.
- A trade gives up one burner for one of the other kind, so it never changes how many you have in all.
  In the afternoon, it's refused only if it would take your last of a kind, or you can't pay for it.
- A trade costs $100, unless it undoes some of the day's deals. It's free if you've gained the kind
  that goes since this morning, or lost the kind that comes. If both are so, it returns $100.
- The forecast only offers a trade when you have six burners, and never one that takes your last of a
  kind. So that trade is accepted if you have the money.
- The minutes that are counted for prep always fit the afternoon, which has 100 for each cook.

**Cooks and equipment**
- No cook, burner, oven shelf or pan is ever booked for two things in the same minute.
- A night's kitchen has just the cooks and equipment that you own, and nothing is booked on any other.
- A batch that has a starting time has all that it needs booked for it alone: a cook for its hands-on
  steps, and the right kinds of heat and pan.
- If enough cooks and equipment are free in every minute of a dish, the kitchen can always share out
  the work among them.
- Moving a cook or starting another dish never drops a booked step or changes its minutes. Nor does it
  take the cook, burner or pan from a step that has begun.
- A cook who's moved is kept from the new station only by the changeover, and by steps that have begun
  or that no colleague at the right station is free to take. This holds after each move, and each time
  that a batch's bookings are freed. The steps are those that `recipe` shows, since each hands-on one is
  booked by itself. That calling off a dish frees its bookings is only tested.

**Tables**
- A table is served only when it has a portion for every guest, each batch has had its whole cooking
  time, and none has spoiled.
- If a suggestion has dishes to start, `start TABLE` is never refused, and books exactly the suggested
  times. All the table's plates are then due to be ready and unspoiled at the time that it gives.
- A table's portions of a dish that haven't begun are all in one batch, and that's the one that
  `start TABLE DISH` starts.
- When a batch spoils or is binned, its table doesn't leave for lack of food if each of that batch's
  guests could have something on the menu. Ingredients that are set aside for an order don't count.
- A lost dish is recorded as having run out just when none of its table's new dishes is that one, and
  the pantry then couldn't make a portion. Otherwise it has run low. Printing that news is only tested.
- A start, hold, cancel or bin changes no other table's dishes or starting times. If it's refused, it
  changes nothing.
- None of a table's dishes begins while it's on hold.

**Reviews**
- A table gets five stars just when it's served by the time it hoped, with no tired plate, and with
  the meat, fish or veg that each guest came for. One that leaves gets one star, and a critic's review
  counts three times.
- A later meal never gets the same party a better review, unless it spares them a tired plate or a
  let-down, or they were held differently. More stars never bring a smaller crowd.
- The crowd never falls after an average above four stars, or grows after one below four. That's the
  exact average, with a critic counted three times. The figure that's printed is only tested.

## Where the proofs stop
The proofs are about the deals, the kitchen, the tables and the reviews, and not the code that joins
them up. Reading a line, obeying it with the right rule, printing the answer, and carrying your money,
kitchen and reviews into the next day are only tested. So are these, mostly on whole nights and days of
random play, in kitchens of every size:
- A deal is accepted whenever the limits, the money and the prep allow, and `open` makes it final. A
  plain model checks the limits and the money. Wages, the shop and the forecast's advice have examples.
- A trade is offered just when it would leave the other kind less busy than the bottleneck was, and the
  cost that's printed is what you pay. Random menus check this by making the trade.
- Owning three pots means owning pot 1, pot 2 and pot 3, and those are the board's rows.
- An order that can't land together would land with the cook or the equipment that it's said to need.
- What a batch is said to need, and its cooking time, match its recipe's steps. Every dish is tried, at
  every number of portions.
- There's a suggestion whenever the table could be fed before it leaves. It lands as soon as any
  starting times could, and starts no dish so soon that it's needlessly tired. A slow, plain search
  checks this, and what a delay is blamed on, looking at each cook and pan.
- As the minutes pass, a table is served in the promised minute, a plate is thrown out when it spoils,
  and a table leaves when its patience ends.
- A cook takes two minutes between stations, and keeps the new one on later days.
- A party is turned away only if no choice of dishes would feed it. A lost batch is made again if it
  can be, or else replaced by a choice that lets down the fewest guests. Before a table leaves, the
  guests whose dishes haven't begun choose again too. A slow, plain search checks these, and which
  batch is binned.
- The time that a table hopes to eat by follows from its mood and any hold, and each complaint costs
  the stars that `help` says.
- The minutes that are counted for prep match the prep list's rates.
- Every portion is eaten, kept or on the waste bill, and is paid for once.
- No sum of money pushes a line past 80 columns. A day is played with sums of every length.
- The report has a chart of how busy the kitchen was just when some dish began.
- Any other refused command changes nothing.

It isn't proved that the game never crashes. Arithmetic, indexes and a few assumptions, such as that
only a finished table is reviewed, are checked as it runs, and it stops if one fails.

## The code
src/main.stet reads and prints lines, and src/game.stet answers them. The rules are in the other
modules of src/, and the screens are in src/views/. To add a dish, see src/recipes.stet.
src/proofs/ has the lemmas, and proofs/found/ keeps the proofs that took a long search.
