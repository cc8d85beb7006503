# Bananas for Your Hat

This is a small world to watch and meddle with, in a browser. On a garden terrace, three gangs of
monkeys snatch things from a strolling crowd, and sell them back for bananas. No monkey is told what
anything is worth. Each remembers its ransoms, and youngsters borrow their elders' prices, so over a
few generations the gangs work it out. Meanwhile the visitors learn what to hold tightly, and their
paths bend around whichever gang is winning most.

## Try it

    stet run

Open http://127.0.0.1:8080 in a browser that has WebGPU, and watch a price being found.

1. Choose **Crown**, and tap about ten visitors. Give several, since a single crown is taken only
   about 20 times in an hour.
2. Within a minute, the news tells of a theft, such as "Biscuit has Otto's crown!", and then of a
   ransom. In the going rates, a figure replaces a "?" in the Crown row.
3. Tap that row to open its chart, and choose **Faster**. In two minutes there are about twenty
   dots, and the highest have climbed from 6 toward the line at 11, which is what a crown is usually
   worth.

To use any tool, choose it by its button or the keys 1 to 9, and tap the terrace. **Look** opens the
card of a monkey or a visitor, which says what they know. **Clap** scatters thieves, **Stock**
brings fruit to a stall, and the other six hand out gifts.

Drag to pan, and scroll or pinch to zoom. P pauses, F runs four times as fast, and K opens a key to
the signs. With a keyboard alone, Tab to the terrace. The arrows then move a sight, Enter taps
there, and + and - zoom.

## The rules

Each subject says which of its rules are *proved*, so that they hold for every input, and which are
only tested. The [limits of the proofs](#where-the-proofs-stop) come after them.

The world moves in *ticks*, sixty to the second, and every time here is the world's, so it follows
Pause and Faster. A *turn* is what one visitor or monkey does in a tick, and a *touch* is a clap, a
crate or a gift. A thing is *gone* while it's with a monkey, in a tree or on the grass. A visitor is
about seven *units* tall.

### What must always hold

The first three are from SPEC.md. All but the last are proved, within the limits that are given
below.

- **Every belonging keeps its rightful owner.** None is ever removed, and no visitor holds
  another's.
- **An exchange moves the object and the fruit together.** The belonging goes to its owner and
  exactly the price goes to the monkey, or nothing changes at all.
- **A monkey's price depends only on its hunger and on the trades that it made or watched.**
- **Only time makes a monkey hungrier.**
- **Nobody grows less worried about a thing while it's gone.**
- **Having a thing hung in a tree worries its owner at least as much as any ransom** that they could
  have paid for it.
- **A thing's worth to its owner never changes while it's gone.**
- **Starting or ending a craze changes only the craze, its record and the news.** So it moves no
  fruit or belonging, and changes no memory, hunger, worry, haggle or mark on a chart.
- **A chart shows every ransom of its kind and period just once,** at the price really paid. That's
  proved of its marks, and drawing them is only tested.
- **A gift never raises a worry, and calms nobody but the visitor who gets it.**
- **A gift moves no fruit, and changes nothing about any monkey,** so no memory, hunger or haggle.
- **If Look at a spot opens a visitor's card, a gift there at that moment goes to that visitor,**
  unless they have one already.
- **Pressing on a button never moves it before the click is complete.**

### Thefts

It's proved that a belonging only goes round one way. Apart from an exchange, a monkey gets it only
from its owner, a tree from a monkey, the ground from a monkey or a tree, and its owner from the
ground. No turn drops a thief's loot: a monkey moves a belonging only by its own snatch, sale or
climb, and a visitor's turn takes nothing from a monkey.

These are only tested.

- Only elders steal, by a leap from close by. They pick targets by remembered price, grip and
  distance, and they try novelties, such as a crown, which no monkey has seen at the start.
- Anyone may be robbed again, however often they have been, once 50 seconds have passed.
- What isn't ransomed is hung in the gang's tree, until the wind brings it down.
- The crowd's worn paths bend around a successful gang.
- A clap scatters the monkeys within 19 units, who drop what they've taken, and shakes down the
  trophies there. A monkey that's clapped at keeps its winnings, and takes them home.

### Prices

These are proved, though which of the four degrees of hunger a monkey counts as is only tested.

- A price starts from the mean of the last three ransoms that the monkey remembers for that kind of
  thing, rounded up, or from 1 if there are none. A monkey that's full, peckish, hungry or starving
  adds 2, 1, 0 or -1, and the result is kept from 1 to 12.
- It will refuse half as many offers as its price, rounded down, with one more if it's full or
  peckish and one fewer if it's starving. So with the same memories, a hungrier monkey never asks
  more, or refuses more.
- Hunger grows steadily from none to the most in 90 seconds, and only eating takes from it. No touch
  changes it, and every baby starts with the same.
- A sale is learned, once, by the seller and by each youngster of any gang within 13 units. A
  youngster is under 220 seconds old. No other turn or touch changes a memory, except that a baby
  starts with none.

It's only tested that, away from crazes, prices settle near what things are worth.

### Haggles

These are proved.

- A haggle opens on the monkey's price and its number of refusals. It refuses only offers below its
  price, no more of them than it meant to, and takes less only after those refusals. It never
  changes its terms, skips an offer or goes back on a deal, though a clap can break off the haggle.
- The visitor's limit is what the thing is worth to them, or the fruit that they have if that's
  less. They give up only when they're out of patience, and never if the price is within their
  limit.
- Their offers start at half of the limit, rounded up, and rise by one until they reach it. So they
  may pay more than is asked, and the first crown can fetch 6 when its tag says 3.
- A monkey hands loot back only in a deal, and is then paid the last offer. The exchange goes
  through whenever that monkey has the thing and the owner can pay.
- A monkey's turn leaves the other monkeys' haggles, hunger and fruit alone.

It's only tested that a sale is made face to face.

### Fruit

It's proved that all the fruit that was delivered to the stalls is still somewhere, or was eaten in
a monkey's turn. A visitor loses fruit only when a deal closes for something of theirs. A clap moves
none, and a crate only adds to the stalls.

How much is delivered, and how it's carried about between sales, are only tested. Fruit goes only
from a stall to a pocket, a monkey, its own gang's hoard and a mouth, and each meal takes one. So
visitors can offer only what they can fetch. A crate is 12 fruits for the nearest stall, which holds
36.

### Worries

A visitor has a worry, from 0 to 20, about each kind of thing.

- Seeing a theft within 12 units adds 1, being robbed adds 3, and paying a ransom adds its price.
- Having a thing hung in a tree adds what it's worth to them, once, wherever they are and whether or
  not there was a haggle. Nothing else adds to a worry, so a fall, a drop or a picking up doesn't.
- Every 30 seconds they forget 1 of each worry, except about a thing of theirs that's gone. The
  forgetting that's skipped isn't made up later.
- They hold tightly whichever thing in hand has the most worry, if that's at least 3. Their grip
  follows a change within half a second.

The arithmetic is proved, and so is that a clap, a crate or a fall from a tree changes no worry.
Beyond what must always hold, who grows worried or forgets, and when, and that their grip follows,
are only tested.

### Gifts

A gift is a balloon, a hat, a parasol, spectacles, a camera or a crown. It puts a visitor at ease,
as its hint says, so you can coax one into letting go. These are proved.

- Each gift takes 8 off every one of their worries, to no lower than 0, in a craze or not. That
  includes the kind that they've just been given, and kinds that they've only seen stolen.
- It doesn't ease the worry about a thing of theirs that's gone.
- Nothing else about them changes, and nor does any other visitor. A tap that gives nothing changes
  nothing.

These are only tested, as is what kind of thing a gift turns out to be.

- The easing happens once, as the gift is given, even during a pause. What's skipped for a thing
  that's gone isn't made up when it comes back. The things that visitors start with aren't gifts.
- If the visitor who's tapped has one already, it goes to the nearest within 24 units who hasn't,
  and that neighbor is put at ease. So someone who owns all six kinds can't be calmed again.

### Taps

Look and the gifts go by one rule, for a mouse, a finger or the keyboard, at any zoom. It's proved
that they agree, as above. Whom Look picks, and whether a gift is given in any other case and to
whom, are only tested.

- A tap on a figure means that figure, and where figures overlap, the one that's drawn in front.
  Look picks monkeys too, and a gift ignores them.
- A figure's outline is made of the shapes that are drawn, in its pose at that moment, so it's right
  to within a pixel. It takes in arms, hair, a tail and whatever is worn or held, but no parasol,
  balloon or sparkle. Those don't block a tap, and nor do scenery and signs. A visitor who's fading
  at a gate counts as long as they show.
- A tap on no figure means the nearest, within 8 units for Look and 24 for a gift. The nearest
  visitor is the one whose chest is nearest.

### Crazes

Beyond what must always hold, when crazes come and go and which things they raise are only tested.

- A craze is for one kind of thing, and lasts 300 seconds. Each thing of that kind is worth 6 more
  to its owner, up to 12, even a new gift or the thing of someone who's at home.
- A stolen thing keeps the worth that it had when it was snatched, until its owner holds it again.
  That worth sets the fruit that they fetch, their limit, and the worry from a hanging.
- Monkeys learn of a craze, and of its end, only from ransoms.
- A chart's button starts a craze for its kind, or ends it, even during a pause. There's only one at
  a time, so starting another ends the first.
- After 360 seconds with no craze, the town starts its own. Its crazes go hats, spectacles,
  parasols, and round again. The viewer's don't move that order on.
- The news tells of each start and end, and the kind and the time left show above the tools.
- A thing sparkles, wherever it is, while a craze counts toward its worth. That includes a crown
  that was worth 12 to its owner already.

### Charts

It's proved that each kind's chart has one mark for each ransom and each failed haggle of the last
20 minutes, and no others. A ransom's mark has the price paid and the seller's gang. A failed haggle
is one that the owner walked away from, and its mark has the price asked. A theft that ends in any
other way leaves no mark, and no touch changes the marks.

How they're shown is only tested.

- A ransom is a dot in its gang's color, and a failed haggle is a cross. Marks may overlap, and the
  chart's sentence gives the true count.
- The present is at the right-hand edge, so the left is bare until the world is 20 minutes old.
- The line is the kind's usual worth, and steps up by 6, to 12 at most, during its crazes.

### The page

Nothing here is proved, so these rules rest on tests.

- The world starts the same way on each visit, and nothing is saved.
- A thief's tag has a banana for each fruit that it asks. The yellow ones are on offer, with any
  extra on top, and the red dots are the most offers that it will still refuse. Its card gives the
  same figures.
- A pink thread joins an owner to the thief that they're after, until the two begin to haggle. It's
  unbroken, and keeps off the thief's paws. Threads and sparkles are drawn under every tag.
- The news tells of each thief's fright, and of each craze, at once, even during a pause. It tells
  of nothing twice.
- A visitor's card gives their worry about each of their things, as in "worth 3, worry 10, held
  tightly".
- A card never overlaps the going rates. In a window that's too narrow for both, the rates fold
  while a card is open, and their heading sits below it, where a tap unfolds them. When the card
  closes, they go back to how they were before it opened.
- The key opens above the tools, which stay usable. Key, K, its cross or Escape closes it.
- Each row of the going rates opens its chart. The same row, the chart's cross or Escape closes it.
  In a large window it's in the sky. In a small one it's above the tools, and may cover some rows.
- The key and a chart take turns, so opening one closes the other. Using them never claps.
- In a very wide window, the thicket may stop short of the sides.

## Where the proofs stop

- **They mostly say what can't happen,** so a world in which nobody moved would satisfy them. It's
  proved that everyone gets one turn in each tick. That the clock runs, and that anyone steals,
  fetches fruit or stays for a haggle, are only tested.
- **They take some facts as they find them:** everyone's age and position, and what a thing is
  usually worth to its owner.
- **Some cover each turn, and not the whole tick.** That haggles are left alone between turns is
  only tested. A whole tick is proved to change no memory but a baby's, or one about a kind of thing
  that was sold in that tick. Its proof about worths leaves out a thing that a monkey leaps for
  while it's in a tree or on the grass, though each turn, touch and craze is covered, even the
  snatch itself.
- **They don't cover the page.** Its loop, where a tap lands, and all that's drawn or shown are only
  tested. The compiler does check that only a monkey's turn can make an exchange, eat or learn a
  price, and that only a gift can put anyone at ease.
- **That the world never crashes is only tested.** Some things are checked as it runs, and a failure
  would stop it: indexes, that an owner comes to a haggle with some fruit and can pay what they
  offered, and that each thing is where the world expects it to be.

## How it's tested

    stet prove   # proves the claims
    stet test    # runs the tests, some of them in Chromium, in about a quarter of an hour

A referee watches 65 minutes of play in six runs: left alone, with random touches and crazes, and
with claps at monkeys in every pose. It keeps its own records, and after each tick or touch it
checks the rules about owners, exchanges, prices, memories, hunger, fruit, worries, touches, crazes
and marks again from outside. It also checks these two.

- **Each turn is a whole one.** Everyone's clock moves once in a tick, and so do the legs of whoever
  keeps to their errand, unless they're at home or a monkey that's haggling.
- **Nobody gets stuck.** Each visitor reaches their next stop within four minutes and gets home
  within 500 seconds, each monkey gets back to its tree within 90 seconds and retires in time, and
  each belonging is back with its owner within four minutes. Thefts are random, so these are limits
  for the tests and not promises.

Other tests play out whole stories. With the stalls kept full, the going rate for hats is under 4
before their first craze, over 6.5 at its end and under 4.5 ten minutes later, and more haggles fail
after it than before. One test compares 15 minutes of play with recorded figures, so a change to the
course of play has to record them again.

The page's tests use the tools by pointer and by keyboard, read the panels back, and fit them into
ten sizes of window. The cards of a monkey in the opening scene, and of a visitor with six things,
keep clear of the rates, the hint and the tools in all ten. Taps are tried thousands of times in a
moving crowd. The shaders run on a software GPU, where tests look for the figures, signs, paths and
lamplight, and see threads and sparkles at 1280 by 800 by day and by night. Poses and animations are
only partly checked, by where their shapes are. Nobody has listened to the clap, or tried the page
on a real GPU.

## The code

It's all in site/src.

- rules/ has the ledger, prices, haggling and wariness, in whole numbers, each with its claims.
- life/ moves the world, and knows nothing of the picture. Start with world.stet. life/promises/
  says what's promised of a turn, a tick or a touch, and scaffolding.stet has the steps that only
  the prover needs. The referee is in life/referee/.
- picture/ draws it. There are no images: each figure is a few simple shapes, which one shader cuts
  out and another lays on the ground as shadows. Start with scene.stet. aim.stet says who a tap
  means, from the same shapes.
- panels/ has the toolbar, the news, the rates, the card, the key (legend.stet) and the chart.
- touches.stet has the clap, the crate and the gift, and session.stet has the loop that joins it
  all.
- The tests share helpers.tests to open and tap the page, and life/staging.tests to set a scene.

The page uses Stet's look, icons, data table, gestures, shortcuts, toasts and tooltips. It leaves
out extra/zoomable, which scales markup, since the camera has to redraw the canvas sharply at any
zoom. The card isn't a widgets/dialog, because the terrace has to stay usable while it's open. Nor
are the key and the chart, which have to leave the tools in reach. And they aren't the Popover of
widgets/menus, which closes on a press outside it: on the terrace, that press would also use the
chosen tool. Stet has no part for charts here, so the chart is drawn in SVG.
