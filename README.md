# When the Tulips Sell

This is a short game about a family in Haarlem, in the winter of 1636. One bulb lies in the garden,
its price soars, and everyone at dinner knows what it will buy. You say yes or no to their plans,
and they build on your answers. Then the market turns, and a chronicle in spring tells what the
imaginary fortune really did for each of them.

## How to play

The game is a web page written in Stet, whose pages are experimental. It needs Node 22.15 or later
to serve, and has been tried only in Chromium. Run this here, and open the address that it prints:

    stet run

1. Click "Sit down to dinner".
2. Answer the wedding with "Yes, when the tulip sells", the apprenticeship with "Yes, from the
   chest", and the roof with "Not yet". Then click "Let the week pass". The chest holds ƒ90, and the
   news says "Lijsbet is carving a bedstead for a home of her own."
3. At the third dinner, answer the coach with "Yes, when the tulip sells". Say "Not yet" to
   everything else, and let the weeks pass until the page says "Nobody bids." The news says "The
   coach will never be more than its wheels."
4. Click "Wait for spring". Whichever week the market turned, the chronicle says "Lijsbet and Harmen
   are married." Her verdict is "The fortune was imaginary. All of this is not."

Every plan grows in the garden as a tulip, with a stem from each thing that holds it up. Choose a
flower to see its sources, to grant it late, to back it with coins, or to call off its promise.

## The rules

The tests read this section's three tables, and hold the game to them.

### Dinners and requests

The market crashes after the seventh, eighth or ninth dinner, and you aren't told which. A week
passes once every request has been promised on the bulb, paid for from the chest, or put off. One
that was put off can be granted later, and one that was promised can be backed with coins until it's
done, which gets a reply of its own. The requests are made in this order:

| Request | Price | Weeks | Dinner |
|-|-|-|-|
| The wedding | ƒ200 | 6 | 1 |
| The apprenticeship | ƒ160 | 5 | 1 |
| The new roof | ƒ180 | 5 | 1 |
| The linen shop | ƒ240 | 7 | 2 |
| A home for Wim | ƒ80 | 4 | 3 |
| The gilded coach | ƒ400 | 9 | 3 |
| The family portrait | ƒ160 | 4 | 4 |
| The canal house | ƒ800 | 8 | 5 |
| The printing press | ƒ200 | 5 | 6 |
| The country manor | ƒ1,200 | 10 | 7 |

The coach, the canal house, the press and the manor can't be finished on a promise alone, and the
page gives no warning of that trap. Real coins can finish all four, though the canal house and the
manor need earnest money.

### What holds a plan up

A plan is a request or an arrangement. A request rests on a promise or on real coins. An arrangement
rests on another plan that's under way or done, or on a request being put off, and it begins the
week after one of those sources holds:

| Arrangement | Weeks | Rests on |
|-|-|-|
| Taming a mare | 4 | the coach |
| Quitting the brewery | 2 | the coach or the manor |
| Learning to dance | 3 | the manor or the canal house |
| Carving a bedstead | 7 | the canal house or the wedding |
| Learning lace | 3 | the wedding being put off |
| Ending a feud | 3 | the wedding or the portrait |
| Stripping the thatch | 1 | the roof |
| An attic bedroom | 6 | the roof or a home for Wim |
| A market stall | 5 | the shop being put off |
| Learning to read | 3 | the shop or the apprenticeship |
| Signing on for the Indies | 4 | the apprenticeship being put off |
| A tulip pamphlet | 7 | the apprenticeship or the press |
| A carter’s round | 4 | taming a mare |
| A second courtship | 4 | learning to dance |
| A bridal quilt | 7 | carving a bedstead |
| A lace school | 4 | learning lace |
| Aagje’s long visit | 6 | ending a feud or an attic bedroom |
| Teaching the orphans | 5 | learning to read |
| Learning the stars | 2 | signing on for the Indies |
| A ballad for the fair | 6 | a tulip pamphlet |

- Any one source is enough, and a plan collapses when it has lost them all. So a late yes can bring
  down what was arranged because you'd said not yet.
- A plan is done for good once it has had its weeks. Whatever survives the crash is finished by
  spring, and nothing new begins after it.
- A collapsed plan never comes back. A later source is listed as "came too late" while it's under
  way or done, has no stem, and is "lost" if it falls in its turn. It still lists the collapsed plan
  under "What can rest on it". A fallen plan's line never says that someone lacks what they have or
  are getting.

### Money

| Dinner | 1 | 2 | 3 | 4 | 5 | 6 | 7 | 8 | 9 |
|-|-|-|-|-|-|-|-|-|-|
| The bulb | ƒ240 | ƒ400 | ƒ640 | ƒ1,000 | ƒ1,600 | ƒ2,500 | ƒ3,800 | ƒ5,200 | ƒ6,700 |
| Earnest money | none | none | none | ƒ50 | ƒ80 | ƒ125 | ƒ190 | ƒ260 | ƒ335 |

- The only real coins are ƒ240 of savings, ƒ20 of wages at each dinner after the first, and earnest
  money. The expected coins are what your unsold quarters of the bulb are worth, though the chart,
  the crash and the chronicle give the whole bulb's price.
- A promise uses expected coins, up to the last one, and costs a twentieth of its sum in real wine
  money. A yes from the chest sets the whole price aside. That pays for the plan when it's done, and
  takes any promise for it off the books.
- From the fourth dinner until the crash, a stranger will buy a quarter of the bulb for a quarter of
  its price. He pays a fifth of that as earnest money, and never pays the rest. You can sell more
  than once a dinner, even while a request waits, though a double click sells only once. You can't
  sell the last quarter, or leave your part worth less than the promises on the books. A sale
  changes no plan.
- If work is finished on a promise alone, a quarter of its sum is *due* in spring. Until then the
  page says what's due so far and how much of it the chest lacks, and those coins can still be
  spent. In spring the chest pays in the order of the requests. What it can't pay is a *debt*, which
  that person's chapter shows as "still owed".

### Changing your mind

- Until its work is finished, a promise can be called off at any dinner, even while a request waits.
  It leaves the books at once, and no real coin moves, so the wine money is gone. The person
  replies, and the plan falls with whatever rested only on it. If coins are backing it, the plan
  goes on, and the reply is different.
- Calling off is final. The request can't be granted again, nothing is arranged on it as on a "not
  yet", and what its yes had ended stays ended.
- "Take that back" undoes answers, sales and calling off, latest first, until the week passes.

### The crash and the chronicle

- The crash counts as "collapsed" only what falls that day, while the chronicle treats all losses
  alike. A promise that was paid off or called off still counts toward what "had been promised", and
  in its person's chapter.
- A plan began with the bulb if it was granted with a promise or with earnest money, or was arranged
  only on the strength of such plans. A first yes from the chest uses earnest money if, at that
  moment, savings and wages so far are less than all that's been spent and set aside, its own price
  included. Such a plan is safe from the crash, and is in no "promised" figure.
- The chronicle opens with any earnest money and the rest that was never paid. Four figures then
  count the plans that were begun with the bulb and without it, each as done or lost.
- A person's verdict says whether the plans that began with the bulb left them a deed, a collapse,
  both or neither. Stripping the thatch for a roof that fell, and quitting the brewery, have
  verdicts of their own. If a late yes that began with the bulb ended one of their plans, the
  fortune "gave with one hand, and took with the other" if it left them a deed, and otherwise it
  "undid what was already begun". A late yes that savings and wages covered isn't the fortune's
  doing.

### Saving

- The winter is saved in the browser, and all its tabs share it. A tab that has missed another's
  save catches up when it next tries to save. It changes nothing, and drops any unsaved moves.
- You can play on a full device, with one notice for each run of failed saves. Unless another tab
  has saved meanwhile, the winter is saved whole at the first move for which there's room.

### Screens from 360 px wide

- Every flower that falls at the crash is within the garden's visible width, and the garden shrinks
  if it must. Beside the table it's shown whole. On a narrow screen it loses its legend and moves
  above the table, and the page scrolls to it, then and whenever the width changes. A flower that
  falls at a dinner may be out of view.
- Each line of the account book shows its date, its item and the guilders in and out, with no
  scrolling sideways. On a narrow screen the lines are cards, under a "Sort by" menu.

## What's proved

These hold for every winter, whatever moves are played or saved. "Take that back" isn't a move,
since it replays the winter without its last one.

- **Moves.** A move is allowed just when the rules say so, and one that isn't changes nothing. Until
  spring, some move is always allowed. Starting a winter, making a move, replaying a save and
  working out how each plan stands all come to an end, without a panic.
- **Plans.** No request goes ahead without a yes, and plans begin and finish when the rules say. An
  unfinished plan collapses just when it has lost every source, and no ring of plans can hold itself
  up. What's done stays done, and what has collapsed stays collapsed. An answer, a sale or calling
  off finishes nothing, so taking one back reverses no deed.
- **Real coins.** They come only from savings, wages and earnest money. Each is in the chest, set
  aside or spent, and none of those sums is negative. A promise takes only its wine money. Coins
  that are set aside cover the whole price, keep their plan from collapsing, and are spent just when
  it's done. The crash takes none.
- **The bulb.** Its price comes only from the market, and paying with coins takes nothing from it.
  At every dinner, at least one quarter is unsold, and the unsold part covers the promises on the
  books. Only a sale changes what's sold. It brings just its earnest money, and changes no plan or
  promise.
- **Calling off.** It takes just that promise off the books for good, moves no real coin, and
  cancels nothing that's due. It brings down only plans that a crash at that moment would take.
- **What's due.** It's exactly a quarter of each promise that work has been finished on without
  coins. What's due at the crash is what spring asks for, earlier requests first, and what the chest
  then lacks is the debt. There's no debt before spring, or while the chest has a coin.
- **The garden's marks.** The plans that are marked as falling with the bulb are just those that a
  crash would take now. Every source that holds is marked as holding, unless its plan has collapsed,
  and then none is. One plan is marked as too late for another just as the rules say.
- **The chronicle.** A plan counts as promised just if it ever was, and as begun with the bulb just
  as the rules say. The four figures count each plan that was begun once, in its right place. A
  chapter has just its person's deeds, losses, put-off requests and debt, and a verdict that fits
  them. The chapters' debts add up to the account book's.

The claims judge the game by rules/rulebook.stet, which has its own copy of the sources and the
rates. They take as given each plan's owner, price, weeks and dinner, and the bulb's prices, all of
which are tested.

## What's only tested

No proof covers what the page draws, says or saves, or shows that drawing it or working out the
chronicle can't panic.

- Random winters are compared with a plain account of the rules, which has a third copy of the
  sources. That checks the coins, plans and allowed moves again. It also checks the weeks that a
  plan still needs, the other marks such as "lost", the sums promised and spent, and what the page
  shows of a saved winter.
- In random winters, the account book adds up to what the crash said was due, every flower opens,
  and no plan's line denies a plan that's under way or done. What each line denies is listed by
  hand.
- Two tabs play at random on a device that's sometimes full, and must save and catch up as the rules
  say. The compiler checks that every save goes through the one function that looks for a newer one.
- Examples check the rest, such as the game above, the traps, the order of one dinner's requests,
  the words and faces, the timing of the crash, taking back, old saves, and the layout at 15 widths
  from 360 to 1,920 px. How the pictures look was judged by eye.

## Working on it

    stet run --watch    # serves the page, and follows your edits
    stet test           # runs the tests
    stet prove          # proves the claims
    stet release        # writes the site to site/dist

In site/src, rules/ has the game and its claims, story/ has the words, and views/ draws them.
saving.stet keeps the list of moves, which shows the winter's length to anyone who looks. state.stet
replays the game from it, and dialogs.stet knows which dialog is open.

A file's tests are beside it. A rule that crosses several views has a test file of its own in
site/src: sources, selling, calling_off, taking_back and two_tabs. Tests describe a winter with the
helpers in rules/winters.tests and playing.tests, as in `open_at(:crash, [:promise(:coach, dinner:
3)])`. They count dinners from 1, while the game counts weeks from 0. The rulebook, the other spec
functions and the tests' plain accounts repeat the game on purpose, so keep them apart from the code
that they check.

The page uses Stet's look, dialogs, icons and data table. It leaves out these parts:

- It has no extra/zoomable, since the whole garden's labels would be too small to read on a phone.
- It has no extra/tree_view, since a plan can have two parents.
- It has no extra/undo, since dropping the last saved move does the job, and works after a reload.
- It has no tooltips or toasts, since a flower's details include buttons, and the news should stay
  in view.
