# One I Made Earlier

A game about producing a cooking show on a tight budget. The pie takes six hours and you have twelve minutes, so you pay for half-finished copies that Marjorie can bring out from under the counter. You have eight episodes to get her from Tuesday lunchtime to Saturday night.

It's a web page of HTML and SVG, written in Stet. Stet's pages are experimental, and this one has been tried only in Chromium.

    stet run --watch    # serves it on this machine, and prints the address
    stet test           # runs the tests, some of which need Chromium
    stet test --scripts # also checks every screen with high-contrast colors
    stet prove          # proves the claims

## How to play

1. **Choose dishes** from the cookbook, which grows from five to fifteen. A pastry or a sauce that they share is made in one batch backstage, and viewers need to see it only once.
2. **Cut each recipe.** Click a step to skip it, or use − and + to rush it or linger. Each skip needs a copy that's been cooked that far. Skipped steps in a row are one skip.
3. **Staff the kitchen.** Assistants are hired by the episode, and ovens are bought for good. They have eight hours to make every copy, and 15 minutes' grace.
4. **Pay, and go on air.** Watch the audience graph, and spend three close-ups on the best moments.
5. **Read the ratings and the letters.** The average audience brings advertising, sponsors, longer slots and new dishes. From episode 2, it can also win a commission's rosette.

To see what a bar is in the running order, the timetable or the audience graph, tap it, point at it, or Tab to its row and use ← and →. After a tap, the words stay until you tap again, scroll or use the keys.

With a high-contrast theme, the words and buttons take its colors, whatever is chosen is highlighted, and only the stars that were earned are shown. The charts keep their own colors, which their keys explain.

## The grace

The assistants and ovens carry on for 15 minutes after air time, and a copy that's finished at exactly 15:00 is within that. The grace costs nothing, and changes no scene, bill or rating.

- **A copy still has to be finished when its reveal begins,** or at that very second. The brief says that the host reveals only what had time to be prepared, and the grace may not move a scene. So the dishes' order, cuts and paces decide when each copy is due, and can change the timetable of a plan that isn't ready by air time.
- **A plan that uses the grace** has an amber check such as "Done 4 min in", which is from air time to the last copy, rounded up. Each copy that's finished after air time is "(cutting it fine)", and the jobs that end after it have a dashed outline in the timetable. The director mentions it unless a check is failing, or there's time to fill that's worth a warning.
- **A plan that the grace can't save** is "17 min late", counted from air time, and every copy and job that ends after air time is shown as late. If it's within the 15 minutes, the director says which copy would miss its reveal.

## Commissions

Each new series shuffles a deck of ten commissions. From episode 2, the planner offers the top three that the slot allows, or as many as remain. You may take one, swap it or give it back until you go on air. Then the one taken is gone for good, the other offers go to the bottom in order, and the rest of the deck stays put.

| Commission | From | Terms | Advance |
|-|-|-|-|
| Pastry week | Lunchtime | Two or more dishes with shortcrust | £30 |
| No cheating | Lunchtime | No more copies than dishes | £15 |
| The banquet | Saturday | Includes Wellington, Alaska and croquembouche | £100 |
| Full table | Lunchtime | As many dishes as the slot allows | £20 |
| Pudding week | Teatime | Two or more puddings, and nothing else | £25 |
| Thrift week | Lunchtime | The whole bill is at most £4 a minute of the slot | £15 |
| Not a moment wasted | Lunchtime | No waiting or padding | £25 |
| Italian week | Teatime | Two or more dishes with tomato sauce | £30 |
| Masterclass | Lunchtime | No step done by hand is skipped or rushed | £20 |
| Meringue week | Evening | Two or more dishes with meringue | £40 |

Puddings are tarts, pancakes, crumble, lemon pie, trifle, Alaska and croquembouche.

- **The terms** are a fourth check on the desk, and a plan that doesn't meet them can't air.
- **The advance** is paid on going on air, and is never repaid. It can pay for that episode, but doesn't lower the bill.
- **The target** is 150,000 at lunchtime, 330,000 at teatime, 600,000 in the evening and 1,100,000 on Saturday, or a tenth lower for No cheating and Thrift week. A rating that reaches it wins a rosette.
- **The one episode after a rosette is trailed.** It plays throughout as if its slot's opening audience were a tenth larger, and its commissions' targets are a tenth higher, rounded down to a thousand. Its rating counts as usual, toward slots and sponsors too.
- **Six rosettes and 6,500,000 viewers** make Marjorie "A television legend".
- **An older save** has the deck in the order above, from its next episode to go on air. A broadcast that it had begun ends with no commission, and doesn't move the deck.

## The rules that it keeps

The proofs cover the game's rules, in site/src/rules, and for the last row below, the page's handlers. They don't say that nothing crashes or hangs. These are only tested, for every rule below:

- **The page:** what it shows, what its buttons do, playback, saving and reloading. Taps and high-contrast colors are tested in Chromium's emulation, and not on a phone or on Windows. The pictures were checked by eye, and nobody has listened to the sound.
- **The figures:** the prices, the recipes' amounts, how long each pace takes, the advances, and what an episode earns beyond the channel's fee.

| Rule | Proved | Only tested |
|-|-|-|
| The host reveals only what had time to be prepared. | Each reveal has its own copy, with every step done in order and given its full time. The copy is finished by its reveal, and within the grace. This is checked before every broadcast, and the check is proved to pass just those copies. No timetable uses an oven or an assistant that the kitchen lacks, or gives one two jobs at once. | How good a timetable the floor manager finds, which the next section describes. |
| More help never makes a plan too late to air. | If a plan has every copy in time, it also does with more ovens or assistants. | That more help makes the last copy later only where that lets a refused plan air. |
| Looking for a timetable that airs never harms a plan. | A plan keeps its quickest timetable if that has every copy ready by air time, or if no timetable that was found can air. If the quickest could air, the plan's own can, and its last copy is no later. | That the quickest timetable is any good, and that a search finds what it should. |
| The host reveals only what was paid for. | Going on air pays the whole bill, for packs, assistants and new ovens, and a plan that's refused costs nothing. The cash never goes below zero. It's always the starting sum, plus earnings and advances, less what was spent. | |
| Each copy consumes its own full ingredients. | The bill covers what's cooked on air, plus everything that goes into each copy. It uses the larder first, and then the fewest packs that will do. | |
| Leftovers are used once, and ovens are bought for good. | After an episode, the larder has just what's left of the things that keep. The show keeps its ovens, and gains just those that it pays for. Only going on air changes either. | |
| Viewers drift away during waiting, and nothing loses them faster. | Every second of baking, simmering, resting or padding loses viewers, until there are none. No second loses more than one in 200, rounded up, or one in 100 during a close-up. The rating is the average audience, rounded down to a thousand. | That a broadcast's waits lose that full share, and that its close-ups take effect. What other scenes gain or lose. |
| Every broadcast fits its slot to the second. | Its scenes add up to exactly the slot. A plan that's too long is refused, and is never trimmed. | That the host has each thing before she needs it, which is tried for every cut of every dish. |
| What airs is the plan. | The broadcast has the plan's dishes, order, cuts, paces, kitchen and sponsor, and none of them can change on air. Only the titles, any padding and the credits are added. It costs what the planner worked out. | That each change to a plan does what was asked, and that a dropped dish comes back as it was. |
| A plan is refused only for a reason. | It airs if, and only if, it has a dish, fits the slot, can be afforded, meets its commission's terms, and has every copy in time on the floor manager's timetable. | That the desk's checks, which turn the button on, agree. |
| Slots and sponsors are never taken away. | The show has the best slot that any episode has earned, and an offer from just those sponsors whose rating it has ever reached. Only the player ends a sponsorship. | Which offers are announced as new, and which dishes a slot allows. |
| A commission pays once at most, and only if its terms are met. | Its advance is paid as it goes on air, and it's never offered again in that series. For all ten, the terms that are checked are those given above. | |
| A rosette needs its target reached. | An episode wins one if, and only if, it had a commission and reached the target given above. Only the episode straight after is trailed, and it opens with a tenth more viewers. A legend takes six rosettes and 6,500,000 viewers. | That the rest of a trailed broadcast is a tenth larger too, and that the finale counts the rosettes and viewers correctly. |
| Neither reloading nor replanning changes the commissions on offer. | From episode 2, they're the top three in the deck that the slot allows, and replanning never changes them. Only those can be taken, and only by the player. Only going on air moves the deck, which loses just the one taken. | Reloading, the deck's order afterward, and that new series get different decks. |
| A series can always be finished. | Every episode earns at least the channel's fee, only going on air spends anything, and a commission can always be given back. Each review leads to the next episode, until the eighth ends the series. | That the fee covers an omelette, and that one can always air. |
| A series isn't wiped without asking. | No screen starts a new series unless the player has said yes to a question, or a look in the browser's storage has found none. | What the question says, that the look finds a saved series, and that no other change replaces one. |

**A save is checked as it's read.** It's refused if:

- its books don't balance;
- its broadcast doesn't fit its slot, reveals a copy that wasn't made by then and within the grace, leaves something off the bill, or didn't pay just what the bill comes to;
- its larder holds a whole pack or something that doesn't keep, its larder or ovens aren't what its broadcast left, or its first episode began with leftovers or a second oven;
- a commission is missing or is there twice, it has taken one that isn't on offer, its broadcast doesn't meet its terms, or what's on air is trailed when it shouldn't be, or isn't when it should.

## How hard the floor manager tries

The work is handed out by a rule of thumb: whatever can start soonest, and of those whatever the most is waiting on. If that ends after air time, a search works backward from air time for a timetable that's ready. The best of these is the *quickest* timetable, and a plan keeps it if it's ready by air time.

Otherwise the floor manager also searches for timetables that have each copy finished by its reveal and within the grace. The plan gets the first to finish of those that can air. Each of these steps is tried on the whole kitchen, and on every smaller one that it holds.

- **One or two dishes with their default cuts and paces** are refused as late only if no timetable would let them air, and use the grace only if none has them ready by air time. Tests compare every such menu, in every kitchen, with a model that tries the jobs in every order.
- **Each search gives up after 2,000 tries,** where a try is one look at a partly made timetable. A kitchen gets three searches at most, two for air time and one for the reveals. So with all 16 kitchens, the limit is 96,000 tries.
- **It misses about one plan in 10,000.** Of 100,000 random plans of two to five dishes, 84,648 were ready by air time and 1,689 used the grace. Given 2,000,000 tries on each of the rest, the same search aired 10 more, showed that 13,587 can't air, and left 66 undecided. If those 66 were all misses too, that would be one in 1,300. slow/misses.stet measures this.
- **More help never makes a plan too late to air.** It makes the last copy later only where that lets a refused plan air. To keep to that, a timetable from the search for the reveals is put off if it would end before air time.
- **The order of the dishes makes no difference** to when the quickest timetable finishes any copy, and it's no slower than the first release had it in any order.
- **How late a refused plan is** comes from the quickest timetable, so another might be less late. A plan that uses the grace gets a timetable that's in time, which may not be the earliest that there is.
- **A click takes about an eighth of a second at worst,** as timed in Chromium on five dishes with 31 copies, and on the slowest menus that a search found. No test checks the time.

## Where the brief was silent

- Nothing is charged until you go on air. The shop sells whole packs, and only leftovers that keep are carried over.
- A dish that's dropped costs nothing and counts for nothing. If it's added back in the same episode, even after a reload, it comes last on the menu, with the cuts and paces that it had. In a new episode or series, a dish is added with its default cuts, which skip its long waits.
- An overrun can't air. A short episode is padded before the credits, and the padding counts as waiting.
- An assistant takes twenty times as long as the host, plus a quarter for each further copy in a batch. An oven holds one copy, and takes 45 minutes to heat for each.
- When a commission's terms aren't met, the director says so before anything else, since they may call for another menu.
- With a commission, the graph's "Next slot" label gives its figure, and keeps to the top corner with a pointer to its line.
- Masterclass counts a shared pastry or sauce for each dish, so it has to be shown again. Not a moment wasted allows no padding at all.
- A trailer raises only the commissions' targets, and not the ratings that slots and sponsors ask for. A rosette in episode 8 counts, though there's nothing left to trail.
- Slots and sponsors are never taken away, and the channel's fee always covers an omelette, so a series can always be finished.
- A button that its own press can make unavailable, such as Close-up, keeps the keyboard's focus. While it's unavailable, it looks and is announced so, and does nothing.
- "Start over" and "Make another series" both ask before they wipe a series.
- The series is saved in the browser, and one that an earlier release saved still loads. Its recorded ratings stay as they are, though a review's graph and peak are drawn by today's rules.

## Limits

- **A reload may rewind a broadcast.** It goes back to its latest close-up, or to its start, and charges nothing, so close-ups can be placed with hindsight. So does a tab that wakes to find another episode on air.
- **Each tab keeps its own clock,** so a broadcast that's paused in one window can be ended by another.
- **An edited save gets no checks but those above,** since its player cheats only themselves. Earlier episodes are saved only as totals, so someone who edits their takings, ratings, commissions, leftovers or ovens consistently isn't caught. Nor are a save's menu, slot, sponsor and close-ups checked against what had been earned, or its broadcast against its plan.

## The code

| In site/src | What's there |
|-|-|
| rules/ | The game and its claims, with no vars or views. Start at series.stet and episode.stet. Commissions are in commissions.stet and deck.stet. The floor manager is scheduler.stet, with chores.stet and search.stet. |
| game.stet | The saved series, and the changes that the page can make to it. |
| checks, letters, patter, captions, format | What the page says. |
| views/, art/, band.stet | The screens, the drawings and the sound. |

test/high_contrast.py drives Chromium itself, since Stet's page tests can't force colors.

It uses Stet's look, icons, dialog, tabs, toasts, tooltips, floating (for a tapped bar, since tooltips ignores a finger), list_keys, sortable (the menu) and data_table (the shopping list). The accounts aren't a data_table, since each is a few labeled sums and a total, and nor are the timetable and the ratings, which are charts, or the three offers, which are buttons. It leaves out shortcuts, since every command is a button on the screen, and undo, since a plan costs nothing to change until it airs, and a dropped dish can be added back as it was.
