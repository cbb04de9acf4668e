# Reviews

## 2027-01-08, at aa76199
Two small bugs, both in what's printed. No crash, wrong sum or broken promise of a landing was found.

### Bugs
1. **The news says that a dish has run out when there's some left.** With `--seed 2`, type
   `menu steak duck`, `prep beef 3`, `prep potatoes 3`, `prep duck 20`, `prep greens 20`, `open`,
   `start 1 steak`, `next`, `bin 1 steak`, `start 1`, `wait`, `start 2`, `wait`.
   - Right: "the steak has run low", as the game says elsewhere when there's too little for a whole
     batch. Two of the three steaks were binned, so one is left. No screen shows the pantry during
     service, so this line is all that the player has to go on.
   - Seen: "19:03  Table 1 will have duck x2, since the steak has run out." At 19:21, table 3 orders
     a steak.
2. **The receipt for trading back is too wide, with $10,000 or more in hand.** With `--seed 1` and
   `menu steak bream risotto`, play 44 nights: `prep auto`, `open`, `wait` to the end with a `start`
   for each table as it sits down, and `next`. On day 45, type `trade back front`, `trade front back`.
   - Right: no line over 80 columns, as the ticket "Let me grow the kitchen" (fe2bce4) asks.
   - Seen: "You trade a front burner for a back one, get $100 back, and have $10,080 in hand.", which
     is 81.

### For the owner to decide
Each of these follows NOTES.md or README.md, or falls between their rules, but could cost a player.
- **The two open questions in NOTES.md are real departures from the tickets.** In a new game,
  `sell back` and then `buy front` charges $300 for a $400 burner. `buy back` and then
  `trade back front` charges $0 for a trade that's "$100 all told".
- **In debt, a sale can't be undone,** though `help` says that undoing today's deal undoes its money.
  With `--seed 1`, type `menu steak bream risotto`, `hire dee counter`, `buy pot`, `prep auto`, `open`,
  `wait` to the end, and `next`, which leaves -$204. After `sell oven`, `buy oven` is refused: "That
  costs $150, and you have -$54 in hand." Nothing warns of this before the sale.
- **A table can leave for lack of food in the minute that food comes free.** With `--seed 146`, type
  `menu souffle salad`, `prep cheese 4`, `prep greens 4`, `open`, `start 1 souffle 19:16`, and `next`
  11 times. At 19:33, table 1's souffle spoils and it "leaves, since there's nothing left". Also at
  19:33, table 2 walks out and gives back two portions. With the souffle at 19:17, table 1 stays.
  Should rule 8 count what a later table gives back in the same minute?
- **With nobody at a station, the forecast advises a purchase and not a move.** After
  `menu steak bream risotto`, `move ana counter` and `move bo counter`, it says `buy back` for $400,
  though no steak or risotto can be cooked. The warning about the stove comes after that line.

### What was tried
- 600 random games of the built program, 7,320 nights in all and 614 of them with 60 guests. They
  mixed deals, short pantries, starts at odd times, holds, cancels, bins and moves. A separate script
  worked out the takings, wages, waste, kept stock, cash and crowd from the screens, and checked the
  stars. All agreed.
- In those games, about 75,000 tables were served in the minute that `start` promised, and none at
  another. Every accepted purchase, sale and trade cost what was quoted, and the forecast's advice was
  refused only for want of money. It was followed to a trade about 900 times. No reply took over 0.1 s.
- The ticket's cases 6 and 7, trades mixed with sales and purchases in one afternoon, a trade of the
  last burner, a trade during service, and malformed trades.
- Odd input: capitals, commas, bad UTF-8, control characters, a 50 MB line, a menu of two million
  words, the largest numbers and seeds, impossible times, and a last line with no newline.
