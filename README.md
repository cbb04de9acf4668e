# Everything Lands Together

Run a small restaurant kitchen, one typed line at a time. You have three cooks, two front burners,
two back burners, two oven shelves and nine pans, and all of a table's dishes must go out at once.

    stet release
    out/main             # or `out/main --seed 1`, which brings the same guests each time

## Playing
In the **afternoon**, write a menu and prepare its ingredients. The forecast shows which burners or
cooks that menu will strain. Guests come wanting meat, fish or veg, and most leftovers don't keep.

During **service**, a turn is three minutes. Take the suggested starting times or choose your own,
hold a table with bread so that another can go first, or move a cook to the other station. A soufflé
spoils after two minutes on the pass, and a stew after twenty.

The **night ends** with each table's timeline and review, the waste bill, and tomorrow's crowd.

With `--seed 1`, type `menu steak bream risotto`, `prep auto` and `open`:

    Table 1: 2 guests, relaxed. Hopes to eat by 19:32, and leaves at 19:48.
      steak    suggest 19:03  ready 19:15, holds 6
      risotto  suggest 19:00  ready 19:15, holds 5
      'start 1' lands it at 19:15.

Then type `start 1`, and `wait` for the next table. `help` lists the rest.

## What's proved
- No cook, burner, oven shelf or pan is ever booked for two things in the same minute.
- Booking a dish books everything on its list of needs, and no other dish loses anything by it.
- A table is served only when every dish on its ticket is ready and none has spoiled.
- A suggestion covers every dish that's yet to be started, and has all the table's plates ready and
  unspoiled at the landing. In no minute does it need more than the kitchen counts as free.
- A start, hold, cancel or bin that's refused leaves the night as it was.
- Prep never takes longer than the afternoon.
- All else being equal, a later meal never gets more stars, and more stars never bring a smaller crowd.

## What's only tested or checked
Tests play whole nights at random, and go through the record minute by minute. These are only tested:
- A dish's list of needs and its ready time match its recipe's steps, and the count of what's free
  is right, including after a cook has moved or a dish was called off.
- A suggestion is found whenever the usual crew is idle, it's the soonest for a pair of dishes, and a
  table that follows it is served in the promised minute.
- Every portion is eaten, kept or on the waste bill, and the money adds up.
- Any other refused command changes nothing, and the screens show what happened.

That there's a particular cook or pan for each need, once the counts allow it, is checked at every
booking, and the game stops if there isn't.

## The code
src/main.stet reads and prints lines, and src/game.stet answers them. The rules are in the other
modules of src/, and the screens are in src/views/. To add a dish, see src/recipes.stet.
