# Bananas for Your Hat

On a garden terrace above the sea, three gangs of monkeys snatch hats, spectacles and cameras from a
strolling crowd, and sell them back for bananas. No monkey is told what anything is worth. Each
remembers its ransoms, youngsters borrow the prices that they see their elders get, and over a few
generations the gangs work it out. Meanwhile the visitors learn what to hold tightly, and the paths
that they wear bend around whichever gang is winning most.

    stet run     # serves it at http://127.0.0.1:8080, for a browser that has WebGPU
    stet test    # runs the tests, some of them in Chromium
    stet prove   # proves the claims

## What you can do

Choose a tool, by its button or the keys 1 to 9, and tap the terrace.

- **Clap** to scatter monkeys, who drop what they've taken. It also shakes trophies out of a tree.
- **Stock** a stall. Visitors can only offer the fruit that they can fetch.
- **Hand out** a balloon, a hat, a parasol, spectacles, a camera or a crown. No monkey has seen a
  crown, so you can watch its price being found.
- **Look** at a monkey or a visitor, to see what they know.

Drag to pan, and scroll or pinch to zoom. P pauses, and F runs four times as fast.

A thief's tag has a banana for each fruit that it asks. The yellow ones are on offer, and the red
dots are the offers that it will still refuse. What isn't ransomed is hung in the gang's tree, until
the wind brings it down. The world starts the same way on each visit, and nothing is saved.

## The rules

These are **proved** of the modules in site/src/rules, for every input.

- **Every belonging keeps its rightful owner.** Nothing that the ledger does removes a belonging or
  changes its owner, and no visitor ever holds another's.
- **An exchange moves the object and the fruit together.** The belonging goes to its owner and
  exactly the price goes to the monkey, or nothing changes at all. It goes through whenever that
  monkey has the thing and the owner can pay. Nothing else moves a belonging straight from a monkey
  to a visitor.
- **No fruit is made or lost.** All that was delivered is in some purse, or has been eaten.
- **A price depends only on remembered trades and hunger.** It's the mean of the last three ransoms
  for that kind of thing, rounded up, or 1 if there are none. Hunger adds from 2 to -1, and the
  result is kept from 1 to 12. A hungrier monkey never asks more, or refuses more offers. A memory
  takes in nothing but Trades, which only an exchange can make.
- **A haggle keeps to what both sides decided.** The monkey refuses only offers below its price, no
  more often than it meant to, and takes less only after that. The visitor never offers more than
  their limit, or walks away from a price that's within it.
- **A visitor holds tightly what worries them most,** and being robbed once is enough to start.

These are **only tested**.

- That the world uses those rules rightly: the price that's paid is the last offer, and a monkey is
  given just the trades that it made or watched. A referee in life/world.tests checks both after
  every tick of twenty minutes' play with random touches.
- That prices settle near what things are worth, that monkeys pick promising targets, that paths
  bend around a successful gang, and that nobody gets stuck.
- The tools, the panels and the picture. The page's tests run the shaders on a software GPU, and
  look in the picture for visitors, monkeys, loot, tags, fruit, paths, territories and lamplight.
  Poses and animations are only partly checked, by where their shapes are. Nobody has listened to
  the clap, or tried the page on a real GPU.

## The code

It's all in site/src.

- rules/ has the ledger, prices, haggling and wariness, in whole numbers.
- life/ moves the world, sixty ticks to the second. Start with world.stet.
- picture/ draws it. There are no images: each figure is a few simple shapes, which one shader cuts
  out and another lays on the ground as shadows. Start with scene.stet.
- panels/ has the toolbar, the news, the rates and the card, and session.stet joins it all together.

The page uses Stet's look, icons, data table, gestures, shortcuts, toasts and tooltips. It leaves out
extra/zoomable, which scales markup, since the camera has to redraw the canvas sharply at any zoom.
The card isn't a widgets/dialog, because the terrace has to stay usable while it's open.
