# Bananas for Your Hat

On a garden terrace above the sea, three gangs of monkeys snatch hats, spectacles and cameras from a
strolling crowd, and sell them back for bananas. No monkey is told what anything is worth. Each
remembers its ransoms, youngsters borrow the prices that they see their elders get, and over a few
generations the gangs work it out. Meanwhile the visitors learn what to hold tightly, and the paths
that they wear bend around whichever gang is winning most. Now and then a craze makes one kind of
thing dearer, and the monkeys have to discover its new price, and then unlearn it.

    stet run     # serves it at http://127.0.0.1:8080, for a browser that has WebGPU
    stet test    # runs the tests, some of them in Chromium
    stet prove   # proves the claims

## What you can do

Choose a tool, by its button or the keys 1 to 9, and tap the terrace.

- **Clap** to scatter monkeys, who drop what they've taken. It also shakes trophies out of a tree.
  The news tells of each thief's fright at once, even during a pause.
- **Stock** a stall. Visitors can only offer the fruit that they can fetch.
- **Hand out** a balloon, a hat, a parasol, spectacles, a camera or a crown. No monkey has seen a
  crown, so you can watch its price being found. Any gift puts a visitor at ease, so you can coax
  one into letting go.
- **Look** at a monkey or a visitor, to see what they know.

Drag to pan, and scroll or pinch to zoom. P pauses, and F runs four times as fast. With a keyboard
alone, Tab to the terrace. The arrows then move a sight, Enter taps there, and + and - zoom.

A thief's tag has a banana for each fruit that it asks. The yellow ones are on offer, with any
extra on top, and the red dots are the most offers that it will still refuse. What isn't ransomed is
hung in the gang's tree, until the wind brings it down. A pink thread joins an owner to the thief
that they're after, until the two begin to haggle.

**Key**, or K, opens a key to the signs above the tools, which stay usable. Either closes it again,
as do its cross and Escape.

Each row of the **going rates** opens a chart of what that kind of thing has fetched, with a button
that starts or ends a craze for it. Its cross, Escape or the same row closes it. In a large window
it's in the sky, and in a small one it's above the tools. The key and a chart take turns, so opening
one closes the other.

A **card** never overlaps the going rates. In a window that's too narrow for both, the rates fold
while a card is open, and their heading sits below it, where a tap unfolds them. When the card
closes, they go back to how they were before it opened.

## The rules

### Settled by the owner

The spec leaves these open.

- **A long loss never teaches less than a ransom.** While a visitor's own belonging is with a
  monkey, in a tree or on the grass, their worry about that kind of thing doesn't fade, and the
  forgetting that's skipped isn't made up later. Their other worries fade as usual. When it's hung
  in a tree, that worry rises once by what it's worth to them, up to 20, wherever they are and
  whether or not there was a haggle. Falling, being dropped and being picked up add nothing.
- **A visitor may pay more than is asked.** They open at half of their limit, whatever the tag says,
  so the first crown can fetch 6 when 3 is asked.
- **A gift may go to a neighbor.** If the visitor who's meant has one already, it goes to the
  nearest within 24 units who hasn't.
- **Anyone may be robbed again,** however often they have been, once 50 seconds have passed.
- **A reload starts afresh.** The world starts the same way on each visit, and nothing is saved.
- **A gift doesn't ease the worry about a thing that's gone.**
- **Calming can run out.** A visitor who owns all six kinds can be given nothing, so no gift calms
  them again.
- **A chart's marks may overlap.** Its sentence gives the true count.
- **In a small window, a chart may cover rows of the going rates,** since its cross still closes it.
- **In a very wide window, the thicket may stop short of the sides.**

### Taps

Look and the gifts go by one rule, for a mouse, a finger or the keyboard, at any zoom.

- **A tap on a figure means that figure,** and where figures overlap, the one that's drawn in front.
  Look picks monkeys too, and a gift ignores them.
- **A figure's outline is made of the shapes that are drawn,** in its pose at that moment, so it's
  right to within the blur at their edge, which is under a pixel. It takes in arms, hair, a tail, a
  hat and whatever else is worn or held, but no parasol, balloon or sparkle. Those don't block a
  tap, and nor do scenery and signs. A visitor who's fading at a gate counts as long as they show.
- **A tap on no figure means the nearest,** within 8 units for Look and 24 for a gift. The nearest
  visitor is the one whose chest is nearest.

### Gifts

- **A gift takes 8 off each of a visitor's worries, to no lower than 0.** It's the same for all six
  gifts, in a craze or not. That includes the kind that they've just been given, and kinds that
  they've only seen stolen from others.
- **It doesn't ease the worry about a thing of theirs that's with a monkey, in a tree or on the
  grass,** and that isn't made up when the thing comes back.
- **It happens once, as the gift is given,** even while the world is paused. Their grip follows
  within half a second of the world's time.
- **Only whoever gets the gift is put at ease,** even if that's a neighbor. A tap that gives nothing
  calms nobody, and the things that visitors start with aren't gifts.
- **A visitor's card gives their worry about each of their things,** as in "worth 3, worry 10, held
  tightly". The hint for each gift says that it puts the visitor at ease.

### Crazes

Every time here is the world's, so it follows Pause and Faster.

- **A craze is for one kind of thing, and lasts 300 seconds.** Each thing of that kind is worth 6
  more to its owner, up to 12, even a new gift or the thing of someone who's at home.
- **A stolen thing keeps the worth that it had when it was snatched,** until its owner holds it
  again. That worth sets the fruit that they fetch, their limit in the haggle, and the worry from a
  hanging.
- **Monkeys learn of a craze, and of its end, only from ransoms.**
- **The viewer can start a craze for any kind, or end the current one,** even while paused. There's
  only one at a time, so starting another ends the first.
- **After 360 seconds with no craze, the town starts its own.** Its crazes go hats, spectacles,
  parasols, and round again. The viewer's don't move that order on.
- **The news tells of each start and end,** and the kind and the time left show above the tools.
- **A thing sparkles, wherever it is, while a craze counts toward its worth.** That includes a crown
  that was worth 12 to its owner already.

### The chart

- **Each kind has a chart of the last 20 minutes.** Older marks aren't kept. The present is at the
  right-hand edge, so the left is bare until the world is 20 minutes old.
- **A ransom is a dot** in the seller's gang's color, at the price paid. **A haggle that the owner
  walked away from is a cross,** at the price asked. A theft that ends in any other way leaves no
  mark.
- **The line is the kind's usual worth,** and steps up by 6, to 12 at most, during its crazes.

### What must always hold

These go with the spec's own three.

- Nobody grows less worried about a thing while it's out of their hands.
- Having a thing hung in a tree worries its owner at least as much as any ransom that they could
  have paid for it.
- Only time makes a monkey hungrier.
- A thing's worth to its owner never changes while it's out of their hands.
- Starting or ending a craze moves no fruit or belonging, and changes no memory, hunger, worry or
  haggle.
- A chart shows every ransom of its kind and period just once, at the price really paid.
- A gift never raises a worry, and calms nobody but the visitor who gets it.
- A gift moves no fruit, and changes no monkey's memory, hunger or haggle.
- If Look at a spot opens a visitor's card, a gift at that spot goes to that visitor, unless they
  have one already.
- Pressing on a button never moves it before the click is complete.
- A world that's left alone plays out exactly as it always has.

### Proved

These hold for every input. The world moves in *ticks*, sixty to the second. A *turn* is what one
visitor or monkey does in a tick, and a *touch* is the viewer's clap, crate or gift. A thing is
*gone* while it's with a monkey, in a tree or on the grass.

**Belongings and fruit**

- **Every belonging keeps its rightful owner.** No tick or touch removes a belonging or changes its
  owner, and no visitor ever holds another's.
- **A belonging only goes round one way.** Apart from an exchange, a monkey gets it only from its
  owner, a tree from a monkey, the ground from a monkey or a tree, and its owner from the ground.
- **An exchange moves the object and the fruit together.** The belonging goes to its owner and
  exactly the price goes to the monkey, or nothing changes at all. It goes through whenever that
  monkey has the thing and the owner can pay.
- **A monkey hands loot back only in a deal,** and is then paid the last offer. A visitor loses fruit
  only when a deal closes for something of theirs.
- **No turn drops a thief's loot.** A monkey moves a belonging only by its own snatch, sale or climb,
  and leaves the other monkeys' haggles, hunger and fruit alone. A visitor's turn takes nothing from
  a monkey.
- **Every fruit is accounted for.** All that was delivered to the stalls is still somewhere, or was
  eaten in a monkey's turn. A clap moves no fruit, and a crate only adds to the stalls. How much is
  delivered, and how it's carried about between sales, are only tested.

**Monkeys**

- **A price depends only on remembered trades and hunger.** It starts from the mean of the last three
  ransoms that the monkey remembers for that kind of thing, rounded up, or from 1 if there are none.
  A monkey that's full, peckish, hungry or starving adds 2, 1, 0 or -1, and the result is kept from 1
  to 12. Which of those four a monkey counts as is only tested.
- **The price and the hunger also set how many offers a monkey will refuse.** That's half of the
  price, rounded down, with one more if it's full or peckish and one fewer if it's starving. So with
  the same memories, a hungrier monkey never asks more, or refuses more. Every haggle opens on that
  price and that number.
- **Only time makes a monkey hungrier,** at a steady pace that goes from none to the most in 90
  seconds. Only eating takes from hunger, no touch changes it, and every baby starts with the same.
- **A monkey remembers just the trades that it made or watched.** A sale is learned, once, by the
  seller and by each youngster of any gang who's within 13 units, or about two visitors' heights. A
  youngster is under 220 seconds old. No other turn or touch changes a memory, except that a baby
  starts with none.

**Haggles**

- **The visitor keeps to their limit.** That's what the thing is worth to them, or the fruit that
  they have if that's less. Their offers start at half of it, rounded up, and rise by one until they
  reach it. They give up only when they're out of patience, and never if the price is within their
  limit.
- **The monkey keeps to its terms.** It refuses only offers below its price, and no more of them than
  it meant to. It takes less than its price only after those refusals. It never changes its terms,
  skips an offer or goes back on a deal, though a clap can break off the haggle.

**Worries**

- **Each event has its set worry.** Seeing a theft adds 1 to the worry about that kind of thing,
  being robbed adds 3, a ransom adds its price and a hanging adds the thing's worth, up to 20.
  Forgetting takes 1 off each worry, except about what's gone. The thing to hold tightly is whichever
  of those in hand has the most worry, if that's at least 3. Only this arithmetic is proved. Who
  grows worried or forgets, and when, and that their grip follows, are only tested.
- **Nobody grows less worried about a thing while it's gone.** That holds for every turn, tick and
  touch. A clap, a crate or a fall from a tree changes no worry at all.
- **A hanging worries an owner at least as much as any ransom could have.** It adds at least what the
  thing is worth to them, up to 20, and they never offer more than that worth.

**Gifts, crazes and charts**

- **A gift never raises a worry, and calms nobody but the visitor who gets it.** It takes 8 off each
  of their worries, to no lower than 0, except about a thing of theirs that's gone. Nothing else
  about them changes, and nor does any other visitor. A tap that gives nothing changes nothing.
- **A gift goes to the visitor whom Look picks at the same spot and moment,** unless they have one
  already. Whom Look picks, whether a gift is given in any other case and to whom, and what kind of
  thing it is, are only tested.
- **A gift moves no fruit, and changes nothing about any monkey,** so no memory, hunger or haggle.
- **A thing's worth to its owner never changes while it's gone.** No turn or touch changes it, even
  the snatch itself, and nor does the start or end of a craze. Nor does a whole tick, though that
  proof leaves out a thing that a monkey leaps for while it's in a tree or on the grass.
- **Starting or ending a craze changes only the craze, its record and the news.** So it moves no
  fruit or belonging, and changes no memory, hunger, worry, haggle or mark on a chart. When crazes
  come and go, and which things in their owners' hands they raise, are only tested.
- **A chart has one mark for each ransom and each failed haggle** of its kind in the last 20 minutes,
  and no others. A ransom's mark has the price paid and the seller's gang, and a failure's has the
  price asked. No touch changes the marks.

**Where all of these proofs stop**

- **They mostly say what can't happen,** so a world in which nobody moved would satisfy them. It's
  proved that everyone gets one turn in each tick. That the clock runs, and that anyone steals,
  fetches fruit or stays for a haggle, are only tested.
- **They take some facts as they find them:** everyone's age and position, and what a thing is
  usually worth to its owner.
- **Some cover each turn, and not the whole tick.** That haggles are left alone between turns is
  only tested. A whole tick is proved to change no memory but a baby's, or one about a kind of thing
  that was sold in that tick.
- **They don't cover the page.** Its loop, where a tap lands, and all that's drawn or shown, charts
  included, are only tested. The compiler does check that only a monkey's turn can make an exchange,
  eat or learn a price, and that only a gift can put anyone at ease.
- **That the world never crashes is only tested.** Some things are checked as it runs, and a failure
  would stop it: indexes, that an owner comes to a haggle with some fruit and can pay what they
  offered, and that each thing is where the world expects it to be.

### Only tested

A referee, in life/referee, watches 65 minutes of play in six runs: left alone, with random touches
and crazes, and with claps at monkeys in every pose. It keeps its own records, and after each tick
or touch it checks the rules about owners, exchanges, prices, memories, hunger, turns, worths and
marks again from outside, along with these.

- **Crazes keep to the calendar,** and add 6, up to 12, to just the things that they should.
- **Fruit goes only from a stall to a pocket, a monkey, its own gang's hoard and a mouth.** Every
  purse is accounted for. A monkey that's clapped at keeps its winnings, and takes them home.
- **Each turn is a whole one.** Everyone's clock moves once in a tick, and so do the legs of whoever
  keeps to their errand, unless they're at home or a monkey that's haggling. Each meal takes one
  fruit.
- **A touch does only its own job.** A clap scatters the monkeys within 19 units and brings down the
  loot there. A crate is 12 fruits, for the nearest stall, which holds 36. A gift eases just the
  worries that it should.
- **Only elders steal,** by a leap from close by, and a sale is made face to face.
- **A theft worries its victim and those within 12 units,** a ransom worries whoever paid it, and
  a hanging worries the owner. Nothing else adds to a worry. They change their grip within half a
  second.
- **Nobody gets stuck,** even in a loop of errands. In those runs, each visitor reaches their next
  stop within four minutes and gets home within 500 seconds, each monkey gets back to its tree
  within 90 seconds and retires in time, and each belonging is back with its owner within four
  minutes. Thefts are random, so these are limits for the tests and not promises.

Other tests cover the rest.

- Left alone for 15 minutes, the world ends on the figures that were recorded for it.
- Every visitor forgets a point of each worry every 30 seconds, unless the thing is gone, and so in
  time lets go. Skipped forgetting isn't made up.
- Away from crazes, prices settle near what things are worth. Monkeys pick targets by remembered
  price, grip and distance, and try novelties. Paths bend around a successful gang.
- With the stalls kept full, the going rate for hats is under 4 before their first craze, over 6.5
  at its end and under 4.5 ten minutes later, and more haggles fail after it than before.
- A visitor who's put at ease lets go within half a second, and a monkey then goes for what they
  were guarding. Their card shows the new worry while paused, by tap or by keyboard.
- The cards of a monkey in the opening scene, and of a visitor with six things, keep clear of the
  rates, the hint and the tools in ten sizes of window. Rates that were folded for a card go back
  as they were.
- Look and a gift pick the figure that's in front, for thousands of taps on every part of visitors,
  children and monkeys in a moving crowd, and the nearest for taps on nobody.
- A chart's dots, crosses, line and sentence are read back from the page. It opens, starts a craze
  and closes by touch or keyboard without clapping, and fits in ten sizes of window.
- A sparkle follows its thing all the way round, is drawn under every tag, and shows at 1280 by 800
  by day and by lamplight.
- A thief's tag and card show its real price, the offer and the refusals that it has left.
- A thread is unbroken, is drawn under every tag, keeps off its thief's paws, and shows at 1280 by
  800 by day and by lamplight.
- The key opens and closes by touch or keyboard without clapping, and fits in ten sizes of window.
- During a pause, the news keeps up with every tool and craze, and tells of nothing twice.
- A press on a button of each panel moves no button, with the sight showing or not, in ten sizes of
  window.
- The tools, by pointer and by keyboard, the panels in seven sizes of window, and the picture. The
  page's tests run the shaders on a software GPU, and look in the picture for visitors, monkeys,
  loot, tags, fruit, paths, territories and lamplight. Poses and animations are only partly checked,
  by where their shapes are. Nobody has listened to the clap, or tried the page on a real GPU.

## The code

It's all in site/src.

- rules/ has the ledger, prices, haggling and wariness, in whole numbers.
- life/ moves the world, sixty ticks to the second. Start with world.stet. dealings.stet says what's
  proved of a monkey's turn and of a tick, losses.stet what's proved of worries and worths, and
  marking.stet what's proved of the charts' marks. fashion.stet has the rules of crazes.
- picture/ draws it. There are no images: each figure is a few simple shapes, which one shader cuts
  out and another lays on the ground as shadows. Start with scene.stet. aim.stet says who a
  tap means, from the same shapes.
- panels/ has the toolbar, the news, the rates, the card, the key (legend.stet) and the chart, whose
  figures are in plot.stet. session.stet joins it all together.

The page uses Stet's look, icons, data table, gestures, shortcuts, toasts and tooltips. It leaves
out extra/zoomable, which scales markup, since the camera has to redraw the canvas sharply at any
zoom. The card isn't a widgets/dialog, because the terrace has to stay usable while it's open. Nor
are the key and the chart, which have to leave the tools in reach. And they aren't the Popover of
widgets/menus, which closes on a press outside it: on the terrace, that press would also use the
chosen tool. Stet has no part for charts here, so the chart is drawn in SVG.
