# When the Tulips Sell

A short game about a family in Haarlem, in the winter of 1636. One bulb lies in the garden, its
price soars, and everyone at dinner knows what it will buy.

Answer each request with a promise on the bulb, with real coins, or with "not yet". People make
arrangements of their own on the strength of each answer, and every plan grows in the garden as a
tulip, with a stem from each thing that holds it up. Choose a flower to see its sources, to grant it
late, or to back it with coins. After the seventh, eighth or ninth dinner the market turns, and in
spring a chronicle tells what the imaginary fortune really did for each person.

It's written in Stet, whose pages are experimental. It has been tried only in Chromium, and needs
Node 22.15 or later to serve or test.

    stet run --watch    # serves the page, and prints its address
    stet test           # runs the tests
    stet prove          # proves the claims
    stet release        # writes the site to site/dist

## The rules

- A plan can rest on a promise, on real coins, on another plan that's under way or done, or on
  another plan being put off. Any one of its sources is enough. So a late yes can bring down what
  was arranged because you'd said not yet.
- The only real coins are ƒ240 of savings, and ƒ20 of wages at each dinner after the first.
- A promise uses expected coins, up to the last one that's left, and costs a twentieth of its sum in
  real wine money. If the work is finished on that promise alone, a quarter of the sum is due in
  spring, and what the chest can't pay is a debt. A plan that has real coins set aside is paid for
  in full, and any promise for it is then off the books.
- A week passes once every request has had an answer. One that was put off can be granted at a later
  dinner, and one that was promised can be backed with coins until it's done.
- Whatever survives the crash is finished by spring, and nothing new begins after it.
- An answer can be taken back until the week passes. The winter is saved in the browser.

A request rests on a promise or on real coins. An arrangement begins the week after one of these
holds:

| Arrangement | Rests on | Leads to |
|-|-|-|
| Taming a mare | the coach | a carter's round |
| Quitting the brewery | the coach or the manor | |
| Learning to dance | the manor or the canal house | a second courtship |
| Carving a bedstead | the canal house or the wedding | a bridal quilt |
| Learning lace | the wedding being put off | a lace school |
| Ending a feud | the wedding or the portrait | Aagje's long visit |
| Stripping the thatch | the roof | |
| An attic bedroom | the roof or a home for Wim | Aagje's long visit |
| A market stall | the shop being put off | |
| Learning to read | the shop or the apprenticeship | teaching the orphans |
| Signing on for the Indies | the apprenticeship being put off | learning the stars |
| A tulip pamphlet | the apprenticeship or the press | a ballad for the fair |

## What's proved

These hold for every move that finishes without a panic. That moves do finish is only tested.

- A plan collapses only when none of its sources holds, and no plan goes on with none.
- Anything done stays done.
- Every real coin that came in is in the chest, set aside or spent, and none of those is negative.
- The crash changes no real coin, a plan with coins set aside doesn't collapse, and coins are only
  ever set aside for a plan that's under way.
- The promises never add up to more than the bulb's highest price.
- No ring of plans can hold itself up, and a move that isn't allowed changes nothing.

## What's only tested

- The proofs share the code's definition of when a source holds. So random winters are also checked
  against a separate, plain account of which plans should survive and what each should cost, and to
  see that only savings and wages ever come in.
- Which moves are allowed, when plans begin and finish, the warning that a plan would fall with the
  bulb, the settling in spring, and what the chronicle credits to the bulb.
- What the page shows, its saving, and taking an answer back. The pictures were judged by eye.

## The code

In site/src, rules/ has the game and its claims, story/ has the words, views/ draws them, and
state.stet keeps the list of moves from which the game is replayed.

The page uses Stet's look, dialogs, icons and data table. It leaves out these parts:

- extra/zoomable, since the whole garden's labels would be too small to read on a phone. There it
  scrolls sideways instead.
- extra/tree_view, since a plan can have two parents.
- extra/undo, since dropping the last saved move does the job, and works after a reload.
- Tooltips and toasts, since a flower's details include buttons, and the news should stay in view.
