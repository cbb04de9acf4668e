# Everything Lands Together

This is a game about running a small restaurant kitchen, which you play in a terminal, one typed line
at a time. All of a table's dishes must go out at once. They take different times to cook, compete for
the same cooks and burners, and spoil if they wait too long, so the game is in choosing when to start
each one. The menu that you write decides which part of the kitchen will be the bottleneck.

## Running it

    stet build
    tmp/main --seed 1

The same seed brings the same guests, and you can leave it out for a different game each time. Type
`help` for the commands, `recipes` for the dishes and `quit` to stop. There's no save and no ending, so
the days go on until you quit, even in debt.

## Playing a night
You begin with $500 and 18 guests booked. Ana and Bo cook at the stove and Cal at the counter, for $200
a night in all. They have two front burners, two back burners, two oven shelves and nine pans.

**In the afternoon,** you write a menu and have 300 minutes to prepare its ingredients. Each guest will
come wanting meat, fish or veg, so offer one of each, prepare about enough, and open the doors:

    menu steak bream risotto
    prep auto
    open

The first line brings a forecast, which shows that this menu will strain the back burners most. After
the last, a table sits down, and with `--seed 1` you see:

    Table 1: 2 guests, relaxed. Hopes to eat by 19:32, and leaves at 19:48.
      steak    suggest 19:03  ready 19:15, holds 6
      risotto  suggest 19:00  ready 19:15, holds 5
      'start 1' lands it at 19:15.

Each row is a *batch*, which is one table's portions of a dish, cooked together in one pan. "Holds" is
how many minutes it can wait once it's ready. A table *lands* when all its batches are ready together,
and then it's served without your asking.

**During service,** the suggested times land a table as soon as the work that's under way allows. Type
`start 1` to take them:

    Table 1 lands at 19:15.
      steak (starts 19:03) and risotto (toast)

Then type `wait`, which lets three-minute turns pass until there's another dish to start:

    19:09  Table 2 sits down and orders.

Start each table as it comes, and `wait` again, until the night is over. When the kitchen gets busy, you
can choose your own starting times, or `hold` a table with bread so that another can go first. You can
also `move` a cook to the other station, which takes two minutes and lasts from day to day. A dish that
spoils is made again if it can be, and otherwise its guests choose from what's left.

**The night ends** with each table's timeline and review, your profit, and a waste bill for lost dishes
and the leftovers that won't keep. The reviews decide tomorrow's crowd. Type `next` to go on.

## Growing the kitchen
A line under the forecast says what would ease the bottleneck, and `shop` lists what each deal would
come to. Deals are made in the afternoon, are paid for at once, and last from day to day. Until you
`open`, undoing one of the day's deals undoes its money exactly.

`buy THING` adds one, and `sell THING` gives one up for half its price. You keep at least one of each.
Sell with care, since guests order the same in any kitchen, even dishes that it can't land together.

| THING | Price | Most |
|-|-|-|
| front, back | $400 | six burners in all |
| oven | $300 | four shelves |
| skillet, pot, tray | $60 | five of each |

`trade back front` gives up a back burner for a front one, for $100, even if you have six.
`trade front back` goes the other way.

`hire COOK STATION` takes on Dee or Eli for $200. Each adds $70 to a night's wages, and 100 minutes to
the afternoon. `dismiss COOK` lets one of them go with no refund, if today's prep would still fit.

NOTES.md has the finer rules.

## What's proved
**A table's dishes land together.** A table is served only when it has a portion for every guest, each
batch has had its whole cooking time, and none has spoiled. If a suggestion has dishes to start,
`start TABLE` is never refused, and books exactly the suggested times. All the table's plates are then
due to be ready and unspoiled at the time that you were given.

**Nothing is shared by accident.** No cook, burner, oven shelf or pan is ever booked for two things in
the same minute. A night's kitchen has just the cooks and equipment that you own, and a batch with a
starting time has all that it needs booked from those. If enough is free in every minute of a dish, the
kitchen can always share out the work.

**Work that's under way is safe.** Starting a dish or moving a cook never drops a booked step, changes
its minutes, or takes anything from a step that has begun. A start, hold, cancel or bin changes no other
table's dishes or starting times, and changes nothing at all if it's refused. None of a table's dishes
begins while it's on hold.

**A moved cook goes promptly.** After each move, and each time that a batch's bookings are freed, a cook
is kept from the new station only by the changeover, and by those steps of a recipe that have begun or
that no colleague at the right station is free to take.

**A lost dish doesn't needlessly lose its table.** When a batch spoils or is binned, the table stays if
the pantry could make something on the menu for each of that batch's guests. A table's portions of a
dish that haven't begun are all in one batch, which is the one that `start TABLE DISH` starts. A dish
that's replaced is recorded as having run out just when none of the new dishes is that one, and the
pantry then can't make a portion.

**Reviews are fair.** A table gets five stars just when it's served by the time that it hoped, with no
tired plate, and with the meat, fish or veg that each guest came for. One that leaves gets one star. A
later meal never gets the same party a better review, unless it spares them a tired plate or a let-down,
or they were held differently. More stars never bring a smaller crowd. The crowd never falls after an
exact average above four stars, or grows after one below four, and a critic counts three times in both.

**Deals can't make money out of nothing.** Deals that bring you back to the same kitchen and crew never
leave you with more money, apart from the nights' profits, and within one afternoon they leave exactly
the same. The deal that you've just made can be undone that afternoon, unless it was a hire and your
prep has come to need that cook. A day's deals, taken together, never make or deepen a debt. A deal that
the limits allow is too dear just when it would break that rule, and a refused deal changes nothing.

**The kitchen stays within its limits.** You always have Ana, Bo and Cal, and equipment within the
limits above. The minutes that are counted for prep always fit the afternoon, which has 100 for each
cook. A trade swaps just one burner for one of the other kind, and costs $100, less $100 for each half
of it that undoes one of the day's deals. In the afternoon, it's refused only if it would take your last
of a kind, or is too dear. The forecast only picks a trade when you have six burners, and never one that
takes your last of a kind.

## What's only tested
The proofs don't cover the code that joins the rules up. That code reads a line, obeys it with the right
rule, prints the answer, and carries your money, kitchen and reviews into the next day. It's tested, and
so is what follows, mostly on whole nights and days of random play, in kitchens of every size.

**The searches** are compared with slow, plain ones. There's a suggestion whenever a table could be fed
before it leaves. It lands as soon as any starting times could, tires no plate needlessly, and blames
the right thing for a delay. A party is turned away only if no choice of dishes would feed it. `bin`
takes the right batch, and a lost batch is made again if it can be, or else replaced by a choice that
lets down the fewest guests. Before a table leaves, those whose dishes haven't begun choose again too.

**As a night goes by,** a table is served in the promised minute, a plate is thrown out when it spoils,
and a table leaves when its patience ends. Calling off a dish frees its bookings, and a cook takes two
minutes between stations and keeps the new one. What a batch is said to need, and its cooking time,
match its recipe. An order that can't land would land with what it's said to lack.

**In the afternoon,** a deal is accepted whenever the limits, the money and the prep allow, and `open`
makes it final. A plain model checks the limits and the money. A trade is offered just when it would
help, at the cost that you then pay. The rest of the forecast, the shop, the wages and the minutes of
prep have examples.

**In the report,** every portion is eaten, kept or on the waste bill, and is paid for once. The time that
a table hopes to eat by follows from its mood and any hold, each complaint costs the stars that `help`
says, and the printed average is that of the reviews. There's a chart just when some dish began.

**At any time,** the board has a row for each cook and piece of equipment that you own, and the words
are wrapped so that no sum of money pushes a line past 80 columns. Any other command that's refused
changes nothing.

It isn't proved that the game never crashes. Arithmetic, indexes and a few assumptions, such as that
only a finished table is reviewed, are checked as it runs, and it stops if one fails.

## The code
src/main.stet reads and prints lines, and src/game.stet answers them. The rules are in the other modules
of src/, and the screens are in src/views/. The kitchen is in three parts, in src/kitchen/, which count
what fits, give out the work and hand on a moved cook's steps. To add a dish, see src/recipes.stet.

`stet prove` checks the proofs. src/proofs/ has their lemmas, and proofs/found/ keeps those that took a
long search.

`stet test --scripts` runs the tests. A module's own are beside it, and share src/fixtures.tests. Those
that type lines at the game are in src/play/, with a file for each subject, and share the helpers in
src/game.tests. src/whole_nights.tests checks the rules on random nights.
