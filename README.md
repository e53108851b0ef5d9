# One I Made Earlier

This is a game about producing a cooking show on a tight budget. The pie takes six hours and you have twelve minutes, so you pay for half-finished copies that Marjorie can bring out from under the counter. You have eight episodes to get her from Tuesday lunchtime to Saturday night.

It's a web page of HTML and SVG, written in Stet. Stet's pages are experimental, and this one has been tried only in Chromium.

## Your first episode

Run `stet run --watch` in this folder, and open the address that it prints.

1. Press **Plan the first episode**. You have £80.00 and the whole pie, which is "5:48:40 over".
2. Click the four red waits to skip them: **Chill the pastry**, **Braise slowly**, **Cool the filling** and **Bake the pie**. The desk now says "1:50 to fill", "3 copies ready" and "£21.50 to spare".
3. Open **Bill £58.50**. The ingredients cost £46.50, and the assistant costs £12.00.
4. Press **Pay £58.50 and go on air**. Watch without calling a close-up, or press **To the end**.
5. The episode rates 147,000. It earns the channel's fee of £35.00 and £17.64 from advertising, which leaves £74.14 in the tin.

A longer slot takes 150,000, so next time try filling that 1:50.

## The rules

### The menu

- The cookbook grows from five dishes to fifteen as the slots get better. Viewers need to see a pastry or a sauce only once, however many dishes share it.
- You can skip any step, or use − and + to rush or linger over one that isn't a wait. Each skip needs a copy that's been cooked that far, and skipped steps in a row are one skip.
- A dish is added with its default cuts, which skip its long waits. A dropped dish costs nothing and counts for nothing. If it's added back in the same episode, even after a reload, it comes last, with the cuts and paces that it had.
- Every broadcast fits its slot to the second. A short plan is padded before the credits, and one that's too long is refused and never trimmed.
- A plan can air if it has a dish, fits its slot, can be afforded, meets any terms that it has taken on, and has every copy in time.

### Backstage

- The kitchen opens eight hours before air time, and carries on for 15 minutes' grace afterward, which costs nothing and changes no scene or rating.
- An assistant takes twenty times as long as the host. Copies that share a step are done in one batch, and each further copy adds a quarter. An oven holds one copy, and takes 45 minutes to heat for each.
- A copy is *in time* if it's finished by the second that its reveal begins, and no later than 15:00 into the program. So the dishes' order, cuts and paces decide when each copy is due.
- A plan is *ready* if every copy is finished by air time. Otherwise its check gives the minutes from air time to the last copy, rounded up.
- A plan is *cutting it fine* if every copy is in time, but some need the grace. Its check is amber, as in "Done 4 min in". Those copies say so, and the jobs that end after air time have a dashed outline.
- Any other plan is *late*, and so is each of its copies and jobs that ends after air time. If the work ends within the grace, the director says which copy would miss its reveal.

### The floor manager

The floor manager hands out the work by a rule of thumb, taking whatever can start soonest, and of those whatever the most is waiting on. If that ends after air time, a search looks for a timetable that's ready. This is tried on the whole kitchen and on every smaller one that it holds, and the first to finish is the *quickest* timetable. The order of the dishes makes no difference to when that finishes any copy.

A plan keeps its quickest timetable if that's ready. Otherwise each of those kitchens is also searched for a timetable that's in time, and the plan gets the first to finish of those that can air. If none can, the quickest says how late it is. In both cases, an earlier timetable may exist.

- More help never makes a plan too late to air, and makes the last copy later only where that lets a refused plan air. To keep to that, a timetable from the search for the reveals is put off if it would end before air time.
- One or two dishes with their default cuts and paces are late only if no timetable is in time, and cut it fine only if none is ready.
- Each search gives up after 2,000 tries, where a try is one look at a partly made timetable. A kitchen gets three searches at most, so the limit for all 16 kitchens is 96,000 tries.
- The search misses about one plan in 10,000. Of 100,000 random plans of two to five dishes, 84,648 were ready and 1,689 cut it fine. Given 2,000,000 tries on each of the rest, it aired 10 more, showed that 13,587 can't air, and left 66 undecided. If those were all misses too, that would be one in 1,300.

### Money

- Nothing is charged until you go on air, when you pay the whole bill. Assistants are hired by the episode, and ovens are bought for good.
- The bill covers what's cooked on air, and each copy's own full ingredients. It uses the larder first, and then the fewest whole packs that will do. Only leftovers that keep are carried over.
- An episode earns the channel's fee, advertising by its rating, and whatever its sponsor pays. The fee always covers an omelette, so a series can always be finished.

### The audience

- Each second of baking, simmering, resting or padding loses one viewer in 200, or one in 100 during a close-up, rounded up. Nothing loses them faster.
- You have three close-ups in each broadcast. One doubles the effect of the next 25 seconds, good or bad.
- The rating is the average audience, rounded down to a thousand. Ratings bring better slots and sponsors' offers, which are never taken away. Only you can end a sponsorship.
- The series is judged by all eight ratings added together.

### Commissions

Each new series shuffles a deck of ten commissions. From episode 2, the planner offers the top three that the slot allows, or as many as remain, and neither replanning nor reloading changes them. You may take one, swap it or give it back until you go on air. Then the one taken is gone for good, the other offers go to the bottom in order, and the rest of the deck stays put.

| Commission | From | Terms | Advance |
|-|-|-|-|
| Pastry week | Lunchtime | Two or more dishes with shortcrust | £30 |
| No cheating | Lunchtime | No more copies than dishes | £15 |
| The banquet | Saturday | Includes Wellington, Alaska and croquembouche | £100 |
| Full table | Lunchtime | As many dishes as the slot allows | £20 |
| Pudding week | Teatime | Two or more puddings, and nothing else | £25 |
| Thrift week | Lunchtime | The whole bill is at most £4 a minute of the slot | £15 |
| Not a moment wasted | Lunchtime | No waiting or padding at all | £25 |
| Italian week | Teatime | Two or more dishes with tomato sauce | £30 |
| Masterclass | Lunchtime | No step done by hand is skipped or rushed, even if another dish has shown it | £20 |
| Meringue week | Evening | Two or more dishes with meringue | £40 |

The puddings are tarts, pancakes, crumble, lemon pie, trifle, Alaska and croquembouche.

- The terms are a fourth check on the desk. The advance is paid on going on air, and is never repaid. It can pay for that episode, but doesn't lower the bill.
- The target is 150,000 at lunchtime, 330,000 at teatime, 600,000 in the evening and 1,100,000 on Saturday, or a tenth lower for No cheating and Thrift week. A rating that reaches it wins a rosette, even in episode 8. The graph shows it, and moves the next slot's label and figure to the top corner, with a pointer to its line.
- The one episode after a rosette is trailed. It plays throughout as if its opening audience were a tenth larger, and its commissions' targets are a tenth higher, rounded down to a thousand. Its rating counts as usual, and slots and sponsors ask no more of it.
- Six rosettes and 6,500,000 viewers make Marjorie "A television legend".

### The screen

- The director speaks of unmet terms first, then of a failing check, then of time to fill that's worth a warning, and then of cutting it fine.
- To read a bar in a chart, tap it, point at it, or Tab to its row and use ← and →. After a tap, the words stay until you tap again, scroll or use the keys.
- A button that its own press can make unavailable, such as Close-up, keeps the keyboard's focus. While it's unavailable, it looks and is announced so, and does nothing.
- With a high-contrast theme, words and buttons take its colors, whatever is chosen is highlighted, and only earned stars are shown. The charts keep their own colors.

### Saves

- The series is saved in the browser. "Start over" and "Make another series" both ask before they wipe it.
- A reload rewinds a broadcast to its latest close-up, or to its start, and charges nothing, so close-ups can be placed with hindsight. A tab that wakes to find another episode on air does the same. Each tab keeps its own clock, so one can end a broadcast that another has paused.
- An older save loads at every stage. Its recorded ratings stand, though a review's graph and peak are drawn by today's rules. If it has no deck, it gets one in the table's order, from its next episode to go on air. A broadcast that it had begun ends with no commission, and doesn't move the deck.

A save is refused if:

- its books don't balance;
- its broadcast doesn't fit its slot, reveals a copy that isn't in time, leaves something off the bill, or didn't pay just what the bill comes to;
- its larder holds a whole pack or something that doesn't keep, its larder or ovens aren't what its broadcast left, or its first episode began with leftovers or a second oven;
- a commission is missing, is there twice or was taken without being on offer, or what's on air doesn't meet its terms or is wrong about being trailed.

Nothing else is checked, since a player who edits a save cheats only themselves. Earlier episodes are saved only as totals, so consistent edits to them aren't caught. Nor are the menu, slot, sponsor and close-ups checked against what had been earned, or the broadcast against its plan.

## What's proved, and what's only tested

`stet prove` proves the claims. `stet test --scripts` runs the tests, some of which need Chromium.

The proofs don't say that nothing crashes or hangs. What the page shows, what its buttons do, playback, saving and reloading are only tested. So are the prices, the recipes' amounts, how long each pace takes, the advances, and what an episode earns beyond the channel's fee.

- **The menu.** It's proved that a plan airs if and only if it meets the five conditions, on the floor manager's timetable. Its broadcast fills the slot exactly, adds only titles, padding and credits, and keeps the plan's dishes, order, cuts, paces, kitchen and sponsor to the end. It's only tested that each change to a plan does what was asked, that the host has each thing before she needs it, and that the desk's checks agree.
- **Backstage.** It's proved that each reveal has its own copy in time, with every step done in order and given its full time. This is checked before every broadcast, and the check passes just those copies. No timetable uses help that the kitchen lacks, or gives an oven or an assistant two jobs at once.
- **The floor manager.** It's proved that more help never makes a plan too late, and that a plan keeps its quickest timetable if that's ready or the plan is late. If the quickest could air, the plan's own can, and ends no later. How good the timetables are is only tested, against a model that tries them all, and against the first release's scheduler. So are the other effects of more help and of the dishes' order.
- **Money.** It's proved that going on air pays the planner's whole bill, which counts ingredients, packs and new ovens as described, and leaves the right leftovers. Nothing else spends money, or changes the larder or the ovens. The cash never goes below zero, and the books always balance. Every episode earns at least the fee, and each review leads to the next episode, until the eighth. That an omelette can always air is only tested.
- **The audience.** It's proved that every second of waiting loses viewers while there are any, that no second loses more than a wait's share, and that the rating is the rounded average. The show has just the slot and the sponsors' offers that its best rating earns, and only the player ends a sponsorship. What each scene really gains or loses, that close-ups take effect, which sponsors are new and which dishes a slot allows are only tested.
- **Commissions.** It's proved that the offers are the top three allowed, that only going on air moves the deck, and that only the player takes one, and can always give it back. A commission pays once at most, and only if its terms are met. Rosettes, targets, which episode is trailed, its opening audience and what a legend takes are proved too. The deck's order, the rest of a trailed broadcast and the finale's sums are only tested.
- **Saves.** It's proved that no screen starts a new series unless the player has said yes to a question, or a look in the browser's storage has found none. The question, the look, and that no other change replaces a series are only tested.

Taps and high-contrast colors are tested in Chromium's emulation, and not on a phone or on Windows. The pictures were checked by eye, and nobody has listened to the sound. The slowest click that was timed in Chromium took about an eighth of a second, but no test checks that.

## The code

| In site/src | What's there |
|-|-|
| rules/ | The game and its claims are here, with no vars or views. Start at series.stet. A plan (plan.stet) becomes an episode (episode.stet), goes out (broadcast.stet) and is remembered (aired.stet). readiness.stet says whether every copy is in time. |
| rules/floor_manager/ | scheduler.stet chooses among the timetables that work.stet makes from rule_of_thumb.stet, search.stet and booking.stet. more_help.stet has the proof about help. |
| game.stet | This holds the saved series, and the changes that the page can make to it. |
| checks, letters, patter, captions, format | These word what the page says. |
| views/, art/, band.stet | These are the screens, the drawings and the sound. The three charts share views/bars.stet. |

Tests sit beside what they check. They get their menus and series from rules/samples.tests and rules/random_plans.stet, and their clicks from playing.tests. The slow models, such as every_timetable.tests and first_scheduler.tests, are kept apart from the code that they check. slow/misses.stet measures how often the search misses. test/high_contrast.py drives Chromium itself, since Stet's page tests can't force colors.

The page uses Stet's look, icons, dialog, tabs, toasts, tooltips, floating (for a tapped bar, since tooltips ignores a finger), list_keys, sortable (the menu) and data_table (the shopping list). The accounts aren't a data_table, since each is a few labeled sums and a total, and nor are the charts or the commissions' buttons. It leaves out shortcuts, since every command is a button on the screen, and undo, since a plan costs nothing to change until it airs.
