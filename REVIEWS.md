# Reviews

## 2027-01-08, at 45dfce1
A second look, at what the review below didn't try. It found one small bug. The program hasn't changed,
so that review's two bugs and four questions still stand.

### Bugs
1. **A moved cook stays to plate the scallops, though an idle colleague could.** With `--seed 1`, type
   `menu scallops`, `prep auto`, `open`, `start 1`, `next`, `next`, `move ana counter`, `board`.
   - Right: Ana is on the counter from 19:11. `recipe scallops` lists "sear" and "plate" as two steps.
     She's searing until 19:09, the plating hasn't begun, and Bo is at the stove with nothing to do.
     NOTES.md and the ticket "Feed a table while there's food, and let a moved cook go" (c8c89c9) have
     a colleague take each coming step that they're free for.
   - Seen: "Ana on counter (19:12)". The board has her busy until 19:10, and Bo's row is empty. It's the
     same with a third `next`, when the plating is due in that very minute.
   - It costs just a minute, and no other dish has two hands-on steps in a row. But README.md lists the
     rule as proved ("A cook who's moved is kept from the new station only by…"), and for scallops that
     sentence is false.

### For the owner to decide
- **Should "Reviews averaged" count a critic three times?** `help` says that a critic's review does,
  and the crowd follows that, but the average counts it once. With `--seed 124`, type
  `menu steak bream risotto`, `prep auto`, `open`, and `wait` to the end with a `start` for each table
  as it sits down. The report says "Reviews averaged 4.3 stars", and that the crowd falls from 18 to 14.
  With the critic's one star counted three times, the average is 3.6.
- **An order that can never land can't be changed, and the advice on it can mislead.** NOTES.md allows
  such orders. With `--seed 7`, type `sell pot` twice, `menu mussels risotto`, `prep auto`, `open`.
  The forecast shows the pots overloaded, but not that these two dishes can never go out together, and
  table 1 orders both. After `start 1 risotto` and `next`, the warning about pots gives way to "The
  risotto will spoil before the rest can be ready. You could bin it." Binning brings back "These dishes
  can't land together."
- **The report leaves out the minutes that a moved cook spends waiting for a last step.** With
  `--seed 1`, type `menu steak bream risotto`, `prep auto`, `open`, `start 1`, `move cal stove`, and
  `wait` to the end. Cal stays at the counter for 15 minutes and works for one, and the report has the
  counter cook 100% busy, as the bottleneck.

### What was tried
- 359 random games of the built program, 835 nights in all, in kitchens of mixed sizes. A separate
  script took the recipes from the game's screens, and agreed with all of these:
  - About 30,000 suggestions, by a search of the board. Each landing was possible, none could be
    sooner, and no plate was needlessly tired. This left out landings past the board's half hour, tables
    that were partly started, and turns with a cook between stations.
  - Each bar of the forecast, and about 4,700 timelines, against the recipes and the news.
  - The report's busy chart, against the timelines, but for the cooks' bars on nights with a move.
- In those games, an advised `start`, `cancel` or `bin` was never refused, and no line of the service
  or the report was over 80 columns. Each game printed the same when it was replayed without its
  refused commands, `look`s and `board`s.
- 24 nights of 58 to 60 guests, most with much of the equipment sold and with dishes that hold long, to
  make the search for a suggestion slow. The slowest reply took 0.15 s.
- A real terminal with Ctrl-C and Ctrl-D, the game piped into itself, a full disk, a closed input, a
  folder as input, and Windows line endings.

## 2027-01-08, at aa76199
Two small bugs, both in what's printed. No crash, wrong sum or broken promise of a landing was found.

### Bugs
1. **The news says that a dish has run out when there's some left.** With `--seed 2`, type
   `menu steak duck`, `prep beef 3`, `prep potatoes 3`, `prep duck 20`, `prep greens 20`, `open`,
   `start 1 steak`, `next`, `bin 1 steak`, `start 1`, `wait`, `start 2`, `wait`.
   - Right: "the steak has run low", as the game says elsewhere when there's too little for a whole
     batch. Two of the three steaks were binned, so one is left. No screen shows the pantry during
     service, so this line is all that the player has to go on.
   - Seen: "19:03  Table 1 will have duck x2, since the steak has run out." At 19:21, table 3 orders
     a steak.
2. **The receipt for trading back is too wide, with $10,000 or more in hand.** With `--seed 1` and
   `menu steak bream risotto`, play 44 nights: `prep auto`, `open`, `wait` to the end with a `start`
   for each table as it sits down, and `next`. On day 45, type `trade back front`, `trade front back`.
   - Right: no line over 80 columns, as the ticket "Let me grow the kitchen" (fe2bce4) asks.
   - Seen: "You trade a front burner for a back one, get $100 back, and have $10,080 in hand.", which
     is 81.

### For the owner to decide
Each of these follows NOTES.md or README.md, or falls between their rules, but could cost a player.
- **The two open questions in NOTES.md are real departures from the tickets.** In a new game,
  `sell back` and then `buy front` charges $300 for a $400 burner. `buy back` and then
  `trade back front` charges $0 for a trade that's "$100 all told".
- **In debt, a sale can't be undone,** though `help` says that undoing today's deal undoes its money.
  With `--seed 1`, type `menu steak bream risotto`, `hire dee counter`, `buy pot`, `prep auto`, `open`,
  `wait` to the end, and `next`, which leaves -$204. After `sell oven`, `buy oven` is refused: "That
  costs $150, and you have -$54 in hand." Nothing warns of this before the sale.
- **A table can leave for lack of food in the minute that food comes free.** With `--seed 146`, type
  `menu souffle salad`, `prep cheese 4`, `prep greens 4`, `open`, `start 1 souffle 19:16`, and `next`
  11 times. At 19:33, table 1's souffle spoils and it "leaves, since there's nothing left". Also at
  19:33, table 2 walks out and gives back two portions. With the souffle at 19:17, table 1 stays.
  Should rule 8 count what a later table gives back in the same minute?
- **With nobody at a station, the forecast advises a purchase and not a move.** After
  `menu steak bream risotto`, `move ana counter` and `move bo counter`, it says `buy back` for $400,
  though no steak or risotto can be cooked. The warning about the stove comes after that line.

### What was tried
- 600 random games of the built program, 7,320 nights in all and 614 of them with 60 guests. They
  mixed deals, short pantries, starts at odd times, holds, cancels, bins and moves. A separate script
  worked out the takings, wages, waste, kept stock, cash and crowd from the screens, and checked the
  stars. All agreed.
- In those games, about 75,000 tables were served in the minute that `start` promised, and none at
  another. Every accepted purchase, sale and trade cost what was quoted, and the forecast's advice was
  refused only for want of money. It was followed to a trade about 900 times. No reply took over 0.1 s.
- The ticket's cases 6 and 7, trades mixed with sales and purchases in one afternoon, a trade of the
  last burner, a trade during service, and malformed trades.
- Odd input: capitals, commas, bad UTF-8, control characters, a 50 MB line, a menu of two million
  words, the largest numbers and seeds, impossible times, and a last line with no newline.
