# Reviews

## 2027-01-08, at 6ef124e

**No bug found.**

### What was tried

- **Play.** 171 broadcasts on the built page in Chromium, in every slot: six whole series, four plans that use the grace, and plans made by random clicks. A separate model agreed with each one's length, bill, cash, larder and timetable.
- **The floor manager.** Every ordered menu of two or three dishes that fits Saturday's slot with its default cuts, in all 16 kitchens (28,608 plans). None was late that a longer search had ready by air time. In 20,000 more with random cuts, neither more help nor reversing the menu made the last copy later. The plans named below were then made on the page.
- **Saves.** Reloads at every stage, the five older saves, one cut short, ten that break a rule (all refused), full storage, two tabs on one broadcast, Back after another tab had played on, and starting over on air.
- **The page.** Double clicks and double taps on buttons that change the screen or the menu, dragging five dishes about, a plan that's 17 hours late, and widths from 320 to 1,920 pixels.

### For the owner to decide

README.md gives the first four as deliberate. The plans are on Saturday night, with their default cuts unless others are named.

1. **Should every plan within the 15 minutes air?** The ticket says that it may, but a copy must also be in time for its reveal, as SPEC.md asks. Jam tarts then lemon pie, with one oven and one assistant, is "15 min late" and can't air, since the tarts are wanted at 5:30. Of the 28,608 plans, 190 end within the grace, and 62 of those are refused. Each of the 62 has another timetable that would air, so handing out the work with the reveals in mind would meet both the ticket and the spec.
2. **Should the floor manager look for a timetable within the grace?** Crumble, lemon pie and pizza, with one oven and one assistant, is "1 h 50 min late", and the director suggests more help or fewer copies. The same kitchen could finish 7:30 into the program, in time for every reveal. 30 of the 28,608 plans are called over 15 minutes late though they could air, so a player may pay for help that isn't needed.
3. **May hiring an assistant stop a plan from airing?** Take Wellington, skipping "Weigh the flour", "Roll it out" and "Lay the lattice", then lasagne, skipping "Peel the garlic" and "Whisk in the milk". With one oven and two assistants, it's "Done 10 min in". With a third assistant, it's "10 min late", and the director suggests another assistant, but not sending one home. That happened to 2 of 2,879 random plans that used the grace. An extra oven never did it.
4. **Should a broadcast keep its place?** A reload five minutes in went back to the titles, which lets a player place close-ups with hindsight. And a broadcast that was paused in one window was ended by another, with a close-up unspent.
5. **Should "Make another series" ask first, as "Start over" does?** It wipes the finished series for good. On a 412 × 915 phone, after a last episode with a commission, it can appear just where "End the series" was. A double tap did no harm, but a second tap half a second later wiped the series.

Two blemishes: when a rosette is won at teatime or in the evening, the next slot's line can run into the words "Rosette at". And at 320 pixels, the "Offers" badge pushes the "Ratings" tab partly out of sight, so that the row has to be scrolled.

### What's called proved

README.md said that a second of waiting is proved to lose one viewer in 100 during a close-up. That's proved of `audience`, but `Broadcast.audience`, which is drawn and rated, claims only some loss and no more than that. In a scratch copy whose broadcasts ignored their close-ups, all 126 claims were still proved. The program itself is right, and README.md now says which part is proved.

## 2027-01-08, at 596b983

A second review, which looked where the first didn't. **One small bug, in how the page is drawn.** None was found in the rules, the money or the saves.

### The bug

**With high-contrast colors, every dish shows five stars, and the planner's charts lose their bars.**

- **Input.** Turn on forced colors, as a Windows contrast theme does. This was seen with Chromium's emulation of `forced-colors: active`, both light and dark. Press "Plan the first episode", skip the pie's four waits, and then press "Add a dish".
- **The right answer.** "Rub in the butter" has three stars and "Sear the beef" four. In the cookbook, the omelette has one and the pie three. The help says that viewers like steps and dishes with stars, so a player chooses by them. The running order and the timetable have bars, as README.md says.
- **What it did.** Both steps, and all fifteen dishes, show five identical stars, and nothing says that they're wrong. The running order has no bars. The timetable has only the longer jobs' names, so the assistant seems to have no work.
- **Some words are lost too.** The open dish has no name in the menu. In the dark theme, a skipped step's "Copy 1:" is nearly black on black. In the light theme, a taken commission's name and terms, and a signed sponsor's name and fee, are white on pale green.

### What was tried

- **Older saves.** Four earlier releases (a2bdea7, 8a5b5e9, 192799f and 374f019) were built, and played at random on their own pages. Their 1,967 saves cover every stage and slot. Each opened in today's page with the same cash, bill, rating and accounts, and every plan that could air still can.
- **Whether each rosette can be won.** A search found a plan for all 33 pairs of a commission and a slot, given four ovens, enough cash and no dish from last week. Each won on the page, both trailed and not, with three close-ups written into its save. Masterclass is the tightest: at lunchtime and teatime, the best plans found need close-ups.
- **Playback.** A whole broadcast in real time, and again on Fast with the processor six times slower, showed every scene and ended on its rating. Pause, the help on air, a close-up in the last three seconds and Mute all worked. The band's notes were logged, but not listened to.
- **Keys and touch.** Reordering the menu by keys and by finger, holding Enter on the buttons that pay, drop or change the screen, and sorting the shopping list. Every recipe's buttons were pressed at two widths, and no other button ever moved under the pointer.
- **The browser.** Blocked storage (it warns, and plays on), dark mode, large text, a phone on its side, and a dialog left open while another window played on.
- **Speed.** On the 15 slowest menus that a search found, no click took over 54 ms.

### For the owner to decide

The first review's five questions are still open, and there's one more.

6. **Should a finger be able to read the charts?** On a touch screen, neither a tap nor a long press on a bar of the running order or the timetable says what it is. README.md offers only pointing and the keys. At 320 pixels, the timetable of the ticket's case 1 has jobs that read "R…" and "B…", and most of the assistant's have no words at all.

One blemish: with the browser's text at 32 px in a 1280 × 720 window, a desk with four checks covers three fifths of the page, and its button runs off the right edge. At 24 px, it fits.
