# Reviews

## 2027-01-09, of 9691fef

### What I tried

- I wrote a model from README.md's rules, and played 40 random winters on the page in Chromium:
  1,342 steps, with sales, calling off, taking back and reloads. The coins, what's due, each
  flower's standing, the four figures and the debt always agreed. I saw no proved rule broken.
- I searched 30,000 of the model's winters for a collapsed plan beside a source that holds, and
  played such winters on the page. They arose only after calling off.
- I tried double clicks at four screen sizes, the keyboard, a phone, a save that can't be read, two
  tabs, a full device, and those last two together.

### Bugs

Each winter has seven dinners, and every request that isn't named gets "Not yet".

**1. The chronicle says that someone lacks what the same chapter says they have.**

Promise the apprenticeship at dinner 1, and call it off at dinner 2. At dinner 6, say yes to the
press from the chest. Go on to spring.

- Right: each line of a chapter is true of that winter, since SPEC.md has the chronicle show what
  really happened to each person. The pamphlet stays lost, but Pieter has something to print on.
- Seen: his chapter has both "Pieter has a press of his own, in the scullery." and "Pieter has
  plenty to say, and nothing to print it on."

The same happens if you promise the wedding at dinner 1 and call it off at dinner 2, and then:

- Sell three quarters at dinner 7, and pay for the canal house from the chest. Lijsbet "has the
  keys, and all eleven windows", and her bedstead has "nowhere to stand".
- Or pay for the portrait from the chest at dinner 4. "The portrait is hung. Everyone in it looks
  rich." comes just before "With nothing to boast of, Trijn has stopped writing."

**2. A collapsed plan is shown as held up by a source that never held it.**

Play the winter above as far as the press at dinner 6, and choose the pamphlet's flower.

- Right: it stays collapsed, and nothing is shown as holding it up. README.md gives a flower "a stem
  from each thing that holds it up", and by SPEC.md a plan collapses only when it has lost every
  source. The press came four dinners after the pamphlet fell.
- Seen: the flower says "Collapsed", and then "It needs any one of: The apprenticeship, lost. The
  printing press, holds". A solid gold stem runs from the press to the dead flower, and is still
  there in spring. So the page seems to have broken the game's main rule.

The ticket's case 5 shows it too. Once the canal house is promised, the collapsed bedstead says "The
canal house, holds until a crash".

**3. A tab whose save once failed doesn't catch up with the others.** This one is rare.

Open a new winter in two tabs. While the device is full, promise the wedding in the first. Free some
room. In the second, put off all three requests and let the week pass. Back in the first, dismiss
the notice that it couldn't save, and press "Not yet".

- Right: it goes to dinner 2, as the second tab has it. README.md says that a tab "that has missed
  another's moves catches up when it next tries to save, and changes nothing".
- Seen: it takes the answer, and goes on with its own dinner 1. That answer isn't saved, though
  there's room, and no new notice says so. The second tab's winter is unharmed.

### For the owner to decide

- **A promise for finished work can't be called off, and can still block a sale.** Promise the roof
  at dinner 1 and the coach at dinner 3. At dinner 6, sell two quarters and promise the press. The
  third sale is refused, with ƒ780 promised against ƒ625. ƒ180 of that is the finished roof, for
  which only ƒ45 is due. The ticket makes no exception for finished work, but README.md does.
- **Calling off a promise that's backed with coins doesn't end its plan.** The ticket says that the
  plan falls. README.md follows SPEC.md, by which the coins still hold it up.
- **The button doesn't say what will fall.** A late yes warns of what it would end, but calling off
  gives just the two sums, as the ticket asked. It can be taken back until the week passes.
- **On a phone, the reply to calling off is out of sight.** In the ticket's case 2 at 360 by 640,
  Joris's reply was some 450 px above the screen, and the page stayed where it was.

## 2027-01-09, a second review, of 20dcb04

The code is the same as above, so those three bugs are still open. I looked where that review
didn't.

### What I tried

All of it was on the site that `stet release` builds, in Chromium.

- I played 150 random winters by the page's buttons, with sales, late yeses and backing, and no
  calling off. The account book's lines always added up to its totals and to the chapters' "really
  spent". I read each verdict beside the lines that came with it, and found no new contradiction.
- I watched the crash at widths from 360 to 1,366 px, and looked at dialogs on short screens, the
  account book on phones and its sorting, and a system that's set to dark.
- I tried blocked storage, storage cleared by another tab, the Back button, a frozen tab, a restart
  of the browser, and two tabs that answer at the same instant, 25 times. The tabs always agreed,
  and the winter could be played without storage, after a notice.
- I held Enter down on eight controls, and double-clicked a dialog's "Close" while "Play another
  winter" lay under it. None made a second move or lost the winter.

### Bugs

I found one, and it's small. It changes no coin and no plan.

**1. On a tablet held sideways, plans fall out of sight at the crash.**

Make the window 1,024 by 768. Promise the press at dinner 6, say "Not yet" to everything else, and
go on to the crash.

- Right: the press and the pamphlet are seen to fall, as they are at 991 px and at 1,160 px.
  SPEC.md's game is about discovering which plans survive, and on a narrower screen README.md has
  the garden shrink so that every falling flower fits.
- Seen: the table says "2 collapsed" and tells of both, but no flower in view falls. The garden's
  right fifth, with all of Pieter's plans, is cut off until you scroll it sideways, and the crash
  doesn't scroll it. Both flowers are wholly hidden from 992 to 1,100 px, and still cut at 1,140.
  A 1,366 px laptop that's zoomed to 125% is in that range too.

### For the owner to decide

- **On a phone, the account book can seem to have no sums.** Sell a quarter, and go on to spring at
  390 px. Only "Date" and "Item" are in view. A swipe sideways brings the guilders and hides the
  dates, but the scroll bar is below the last line.
- **"Play another winter" erases the chronicle at one click.** "Start over" asks first, but this
  doesn't, and nothing brings the winter back. The button is just above the garden, so it comes
  before the reader has seen the account book.
- **A double click on "Take that back" takes back two moves,** though a double click on an answer or
  a sale makes only one. Both can be made again by hand.
- **On a phone held sideways, a flower's dialog opens past its title.** Promise the wedding, and
  choose its flower at dinner 5, at 844 by 390. "Call off the promise" is in view, but the name of
  the plan isn't until you scroll up.
