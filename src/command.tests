expect parse("  Recipe  STEAK ") == :recipe(:steak)
expect parse("recipe toast") fails Refusal { message: "'toast' isn't a dish." }
expect parse("recipe") fails Refusal { .. }
expect parse("menu steak, pie") == :prep(:menu([:steak, :pie]))
expect parse("prep beef 0") == :prep(:prep(:beef, 0))
expect parse("prep beef -1") fails Refusal { message: "'-1' isn't a number of portions." }
expect parse("prep beef 9223372036854775807") fails Refusal { .. }
expect parse("") == :call(:next)
expect parse("s 2 pie 19:07") == :call(:table(2, :start(:pie, 7)))
expect parse("start 2 pie soon") fails Refusal { message: "'soon' isn't a time such as 19:05." }
expect parse("move Bo counter") == :move_cook(:bo, :counter)
expect parse("move pot1 stove") fails Refusal { message: "'pot1' isn't Ana, Bo, Cal, Dee or Eli." }
expect parse("move bo oven") fails Refusal { message: "'oven' isn't the stove or the counter." }
