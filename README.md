# One I Made Earlier

A game about producing a cooking show on a tight budget. The pie takes six hours and you have twelve minutes, so you pay for half-finished copies that Marjorie can bring out from under the counter. You have eight episodes to get her from Tuesday lunchtime to Saturday night.

It's a web page of HTML and SVG, written in Stet. Stet's pages are experimental, and this one has been tried only in Chromium.

    stet run --watch    # serves it on this machine, and prints the address
    stet test           # runs the tests, some of which need Chromium
    stet prove          # proves the claims

## How to play

1. **Choose dishes** from the cookbook, which grows from five to fifteen. A pastry or a sauce that they share is made in one batch backstage, and viewers need to see it only once.
2. **Cut each recipe.** Click a step to skip it, or use − and + to rush it or linger. Each skip needs a copy that's been cooked that far. Skipped steps in a row are one skip.
3. **Staff the kitchen.** Assistants are hired by the episode, and ovens are bought for good. They have eight hours to make every copy.
4. **Pay, and go on air.** Watch the audience graph, and spend three close-ups on the best moments.
5. **Read the ratings and the letters.** The average audience brings advertising, sponsors, longer slots and new dishes.

## The rules that it keeps

| Rule | Proved | Only tested |
|-|-|-|
| The host reveals only what had time to be prepared. | In any episode that airs, each reveal has a copy of its own, whose every step comes after its inputs and ends before air time. That holds because each copy is checked against the timetable before every broadcast. No timetable uses an oven or an assistant that the kitchen lacks, or gives one two jobs at once. | That the scheduler's timetables fail the check only by being late, and that more help is never slower. The scheduler is greedy, and may miss the quickest timetable. |
| The host reveals only what was paid for. | Going on air takes the whole bill from the cash, which can't go below zero, and a refusal changes nothing. The bill is for the kitchen that made the copies, and lets off only the ovens and the larder that the show had. The cash always equals the starting sum, plus what was earned, less what was spent. | The prices, adding up the bill, and what an episode earns. |
| Each copy consumes its own full ingredients. | For every ingredient, the bill covers what's cooked on air plus a whole copy for each reveal, in the fewest packs that will do. A copy holds everything in every branch that leads to it. | Putting the leftovers in the larder. |
| Viewers drift away during waiting. | Every second of baking, simmering, resting or filling time loses viewers, until there are none. | How fast they go, and how they respond to everything else. |
| Every broadcast fits its slot to the second. | Its scenes add up to exactly the slot. A running order is refused for length if and only if it's too long, and is never trimmed. | That the scenes give the host each thing before she needs it. |

It's only tested that a plan which the planner calls ready can air, at the price shown. So is what the page draws, with saving and playback. The pictures were checked by eye, and nobody has listened to the sound.

## Where the brief was silent

- Nothing is charged until you go on air. The shop sells whole packs, and only leftovers that keep are carried over.
- An overrun can't air. A short episode is padded before the credits, and the padding counts as waiting.
- An assistant takes twenty times as long as the host, plus a quarter for each further copy in a batch. An oven holds one copy, and takes 45 minutes to heat for each.
- Slots and sponsors are never taken away, and the channel's fee always covers an omelette, so a series can always be finished.
- The series is saved in the browser. A reload during a broadcast goes back to its latest close-up, or to its start, and charges nothing. A save is refused if its books don't balance, or if it reveals a copy that wasn't made.

## The code

| In site/src | What's there |
|-|-|
| rules/ | The game and its claims, with no vars or views. Start at series.stet and episode.stet. |
| game.stet | The saved series, and the changes that the page can make to it. |
| checks, letters, patter, captions, format | What the page says. |
| views/, art/, band.stet | The screens, the drawings and the sound. |

It uses Stet's look, icons, dialog, tabs, toasts, tooltips, sortable (the menu) and data_table (the shopping list). The accounts aren't a data_table, since each is a few labeled sums and a total, and nor are the timetable and the ratings, which are charts. It leaves out shortcuts, since every command is a button on the screen, and undo, since a plan costs nothing to change until it airs.
