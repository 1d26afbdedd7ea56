# When the Tulips Sell

A short game about a family in Haarlem, in the winter of 1636. One bulb lies in the garden, its
price soars, and everyone at dinner knows what it will buy.

Answer each request with a promise on the bulb, with real coins, or with "not yet". People make
arrangements of their own on the strength of each answer, and every plan grows in the garden as a
tulip, with a stem from each thing that holds it up. Choose a flower to see its sources, to grant it
late, to back it with coins, or to call off its promise. From the fourth dinner a stranger will buy
quarters of the bulb, for a little real money now, or more if you dare to wait. After the seventh,
eighth or ninth dinner the market turns, and in spring a chronicle tells what the imaginary fortune
really did for each person.

It's written in Stet, whose pages are experimental. It has been tried only in Chromium, and needs
Node 22.15 or later to serve or test.

    stet run --watch    # serves the page, and prints its address
    stet test           # runs the tests
    stet prove          # proves the claims
    stet release        # writes the site to site/dist

## The rules

- A plan can rest on a promise, on real coins, on another plan that's under way or done, or on
  another plan being put off. Any one of its sources is enough. So a late yes can bring down what
  was arranged because you'd said not yet.
- The only real coins are ƒ240 of savings, ƒ20 of wages at each dinner after the first, and earnest
  money.
- From the fourth dinner until the market turns, the stranger offers to buy a quarter of the bulb,
  at a quarter of that dinner's price. He pays a fifth of that into the chest as earnest money, and
  never pays the rest. You can sell more than once a dinner, even while a request waits, though a
  double click sells only once. A sale begins, finishes and ends no plan.
- The expected coins are what your unsold quarters are worth. The chart, the crash and the chronicle
  give the whole bulb's price. A sale is refused if it would leave your part worth less than the
  promises on the books, and the last quarter is never sold.
- A promise uses expected coins, up to the last one that's left, and costs a twentieth of its sum in
  real wine money. If the work is finished on that promise alone, a quarter of the sum is due in
  spring, and what the chest can't pay is a debt. A plan that has real coins set aside is paid for
  in full, and any promise for it is then off the books, though it still counts toward what "had
  been promised" once the market has turned.
- Until spring, the real coins say what's due then for the work that's finished so far, and how much
  more that is than the chest holds, if it's more. Those coins stay in the chest, and can be spent.
- In spring the chest pays what's due in the order in which the requests were first made. A
  person's chapter says what's still owed for them, if anything is.
- A week passes once every request has had an answer. One that was put off can be granted at a later
  dinner, and one that was promised can be backed with coins until it's done. Backing it gets a
  reply of its own.
- At any dinner, even while a request waits, a promise can be called off from its flower. It comes
  off the books at once, and no real coin moves, so the wine money is gone. The plan falls as it
  would have at the crash, with whatever rested only on it, and the person who asked replies.
- Calling off is final. The request can't be granted again, nothing is arranged on it as on a "not
  yet", and what its yes had ended stays ended. The promise still counts toward what "had been
  promised" and in its person's chapter, and the chronicle treats the losses like any other. The
  crash counts as "collapsed" only what falls that day.
- A promise that has been backed with coins can be called off too, with a different reply. That
  frees the bulb, and the plan goes on, since its coins still hold it up. A promise for finished
  work can't be called off, since the deed stays done and its quarter is due.
- A source that comes after a plan has fallen doesn't bring it back. While that source is under way
  or done, the flower lists it as "came too late", and has no stem from it. If it falls in its turn,
  it's "lost". A fallen plan's line never says that someone lacks what they have or are getting.
- A plan is done once it has had its weeks. Whatever survives the crash is finished by spring, and
  nothing new begins after it.
- A plan began with the bulb if it was granted with a promise or with earnest money, or arranged
  only on the strength of such plans. A first yes from the chest uses earnest money if savings and
  wages so far are less than all that's been spent and set aside, its own price included. That's
  settled at the yes. Such a plan is safe from the crash, and is in no "promised" figure.
- A person's verdict says whether the plans that began with the bulb left them a deed, a collapse,
  both or neither. Stripping the thatch for a roof that fell, and quitting the brewery, have
  verdicts of their own. Losing a plan to a late yes that began with the bulb has two: the fortune
  "gave with one hand, and took with the other" if that person has a deed that began with the bulb,
  and otherwise it "undid what was already begun". A late yes that savings and wages covered isn't
  the fortune's doing.
- The chronicle opens with any earnest money and the rest that was never paid, and then four
  figures: the plans that were begun with the bulb and without it, each as done or lost.
- Answers, sales and calling off can be taken back, latest first, until the week passes. The winter
  is saved in the browser, and all its tabs share it. One that has missed another's moves catches up
  when it next tries to save, and changes nothing. That goes for a tab whose own save failed too,
  which then drops its unsaved moves. If no other tab has saved meanwhile, a winter that was played
  on a full device is saved whole at the first move for which there's room.
- At any width from 360 px up, every flower that falls at the crash is within the garden's visible
  width. Beside the table, the garden shrinks if it must to be seen whole. On a narrow screen, the
  crash moves it above the table and scrolls to it, and does so again if the width changes. Its
  legend is hidden then, and it shrinks if the falling flowers wouldn't all fit.
- At any width from 360 px up, each line of the account book shows its date, its item and the
  guilders in and out, with no scrolling sideways. On a narrow screen the lines are cards, with a
  "Sort by" menu above them.

These prices, weeks and dinners are rules too, and the tests read them from the three tables here.

| Dinner | 1 | 2 | 3 | 4 | 5 | 6 | 7 | 8 | 9 |
|-|-|-|-|-|-|-|-|-|-|
| The bulb | ƒ240 | ƒ400 | ƒ640 | ƒ1,000 | ƒ1,600 | ƒ2,500 | ƒ3,800 | ƒ5,200 | ƒ6,700 |
| Earnest money | none | none | none | ƒ50 | ƒ80 | ƒ125 | ƒ190 | ƒ260 | ƒ335 |

A request rests on a promise or on real coins. They're made in this order:

| Request | Price | Weeks | Dinner |
|-|-|-|-|
| The wedding | ƒ200 | 6 | 1 |
| The apprenticeship | ƒ160 | 5 | 1 |
| The new roof | ƒ180 | 5 | 1 |
| The linen shop | ƒ240 | 7 | 2 |
| A home for Wim | ƒ80 | 4 | 3 |
| The gilded coach | ƒ400 | 9 | 3 |
| The family portrait | ƒ160 | 4 | 4 |
| The canal house | ƒ800 | 8 | 5 |
| The printing press | ƒ200 | 5 | 6 |
| The country manor | ƒ1,200 | 10 | 7 |

The coach, the canal house, the press and the manor can't be finished on a promise alone. That's the
intended trap, and the page gives no warning of it. Real coins can finish all four, though the canal
house and the manor only with earnest money.

An arrangement begins the week after one of its sources holds:

| Arrangement | Weeks | Rests on |
|-|-|-|
| Taming a mare | 4 | the coach |
| Quitting the brewery | 2 | the coach or the manor |
| Learning to dance | 3 | the manor or the canal house |
| Carving a bedstead | 7 | the canal house or the wedding |
| Learning lace | 3 | the wedding being put off |
| Ending a feud | 3 | the wedding or the portrait |
| Stripping the thatch | 1 | the roof |
| An attic bedroom | 6 | the roof or a home for Wim |
| A market stall | 5 | the shop being put off |
| Learning to read | 3 | the shop or the apprenticeship |
| Signing on for the Indies | 4 | the apprenticeship being put off |
| A tulip pamphlet | 7 | the apprenticeship or the press |
| A carter’s round | 4 | taming a mare |
| A second courtship | 4 | learning to dance |
| A bridal quilt | 7 | carving a bedstead |
| A lace school | 4 | learning lace |
| Aagje’s long visit | 6 | ending a feud or an attic bedroom |
| Teaching the orphans | 5 | learning to read |
| Learning the stars | 2 | signing on for the Indies |
| A ballad for the fair | 6 | a tulip pamphlet |

## What's proved

These hold for every winter, whatever moves are played or saved. A move is an answer, a sale,
calling off, or going on to the next week. "Take that back" isn't one: it replays the winter without
its last move, so it can bring back a plan or a promise.

- A plan collapses only when none of its sources holds, and no plan goes on with none. No ring of
  plans can hold itself up.
- Anything done stays done. Anything collapsed stays collapsed, even if it gains a source later.
- An answer, a sale or calling off finishes nothing, so taking one back reverses no deed. That the
  page takes back nothing else is only tested.
- Real coins come only from savings, wages and earnest money, and the bulb's price only from the
  market. A promise takes only its wine money from the chest, and paying with coins takes nothing
  from the bulb.
- Every real coin that came in is in the chest, set aside or spent, and none of those is negative.
- No part of the bulb counts twice. At every dinner, the promises on the books are at most what the
  unsold quarters are worth, and at least one quarter is unsold.
- A sale is for a quarter of that dinner's price, and puts a fifth of that in the chest. It begins,
  finishes and ends no plan, and changes no promise. No other move changes what has been sold.
- Calling off takes exactly that promise's sum off the books, moves no real coin and changes no
  other promise. Its plan falls at once unless it has coins set aside, and so do just those others
  that are left with no support.
- Calling off brings down only plans that a crash at that moment would take, though they might have
  been finished before the real one. It cancels nothing that's due for finished work.
- A promise that was called off is never on the books again. A plan counts as having been promised
  just if it ever was, even if that was called off. The sums of those promises are only tested.
- Coins that are set aside cover a plan's whole price, and are spent just when it's done. Such a
  plan doesn't collapse, and the crash changes no real coin.
- For work that was finished on a promise alone, exactly a quarter of its sum is due. Spring pays
  that from the chest, earlier requests first, and what the chest lacks is the debt. There's no debt
  before spring, or while the chest has a coin.
- During the winter, what's due in spring counts just the work that's finished so far. At the crash
  it's exactly what spring will ask for, and what the chest is said to lack is exactly the debt.
- A move is allowed just when the rules say so, down to the last coin, and one that isn't changes
  nothing. Until spring, some move is always allowed.
- No request goes ahead without a yes. An arrangement begins at the next dinner if one of its
  sources holds as the week passes, and work is done once it has had its weeks. The crash begins and
  finishes nothing, and spring finishes all that survived it.
- The plans that are marked as falling with the bulb are just those that a crash would take now.
- No source is marked as holding up a collapsed plan, and each source that holds up any other plan
  is marked as holding. One plan is marked as too late for another just while it's under way or
  done, and the other has collapsed. The other marks, such as "lost", are only tested.
- A request counts as begun with the bulb just if its first yes was a promise, or took more from the
  chest than savings and wages covered, which can't happen before a sale. An arrangement counts just
  if it rested only on such plans when it began.
- The chronicle's four figures count every plan that was begun, each once and in its right place.
- Each person's chapter has all of their deeds, losses and put-off requests, and nobody else's. Its
  verdict fits what became of the plans that began with the bulb. If the bulb left them a deed or a
  collapse, it also tells whether a yes that began with the bulb ended another of their plans.
- A chapter's debt is what was left unpaid for that person's requests, and the chapters' debts add
  up to the account book's.
- Starting a winter, making a move, replaying a save and working out how each plan stands all come
  to an end, without a panic.

The claims judge the game by rules/rulebook.stet, which has its own copy of every plan's sources and
of the rates. They take five things from the game's tables as given: each plan's owner, its price,
its weeks, the dinner at which it's asked for, and the bulb's prices. Tests pin all five.

No proof covers what the page draws or saves, or the words that it uses. So it's proved which plans
and which verdict a chapter has, but not that its sentences are true, or that a flower's stems and
list of sources follow their marks. Nor is it proved that drawing the page or working out the
chronicle can't panic.

## What's only tested

Random winters are compared, after every move, with a plain account that has a third copy of the
sources and takes the same five things as given. Promises can be called off in half of them. That
checks the game's coins, plans and allowed moves again, and also these:

- The weeks that a plan still needs, and how each of its stems stands.
- What each chapter says was promised and spent, and what had been promised in all.
- That a save's moves are all replayed in order, and that the page then shows the right coins,
  the quarters that are left, the opening's earnest money, what's due, each chapter's debt and the
  right standing for each flower, with only dead stems for a collapsed one. A saved move that wasn't
  allowed leaves no trace.
- That the account book's lines toward promises, and its debt, add up to what the crash showed.

Two more rules are tried on many cases:

- No plan's line denies a plan that's under way or done, in random winters, or when any request is
  called off and any other is promised. What each line denies is listed by hand, and a line that
  has a word such as "no" or "without" has to be on that list.
- Two tabs that answer, take back and reload at random, on a device that's sometimes full, save and
  catch up as the rules say.

Examples check the rest:

- That every flower of a few random winters opens, with its own title and standing.
- Whose each plan is, and that every price, number of weeks and dinner is the one listed above.
- That the requests of one dinner are made in the order that's listed, which is the one that spring
  pays them in. The order between dinners is proved.
- That the four traps fall even when they're promised at once in the longest winter, and which of
  them coins can finish.
- The news, the replies, the stranger's terms and refusals, the crash's figures, the chronicle's
  words and faces, and the lines of the account book.
- Which flowers offer to call off a promise, and the sums that the button gives.
- When the stranger, the sold quarters and the sun are drawn, and which roof and keepsakes are in
  the spring picture. How the pictures look was judged by eye.
- That on a phone the crash brings the garden into view. That its falling flowers, and the account
  book's lines, need no scrolling sideways, at 15 widths from 360 to 1,920 px.
- Saving, a save from before there were sales, a full device, two tabs at once, those last two
  together, and taking back an answer, a sale or calling off. The compiler checks that every save
  goes through the one function that looks for a newer one.
- That a winter can have seven, eight or nine dinners, and that the seventh doesn't tell which. The
  number is in the save, for anyone who looks.

## The code

In site/src, rules/ has the game and its claims, story/ has the words, views/ draws them, and
state.stet keeps the list of moves from which the game is replayed.

The page uses Stet's look, dialogs, icons and data table. It leaves out these parts:

- extra/zoomable, since the whole garden's labels would be too small to read on a phone. There it
  scrolls sideways instead.
- extra/tree_view, since a plan can have two parents.
- extra/undo, since dropping the last saved move does the job, and works after a reload.
- Tooltips and toasts, since a flower's details include buttons, and the news should stay in view.
