# Reviews

## 2027-01-09, at 6ff70cd

I found one bug, in aiming a gift, and no break of a rule that must always hold.

### Bug: a tap on a visitor's face can give the gift to the person behind

- **Input.** Open the page at 1280 by 800, and pause it before the world has moved. Choose Crown,
  and click at (766, 420). That's the face of Emeka, who's in plain view in front of the pond, in a
  white hat, and has no crown.
- **The right answer.** Emeka gets the crown and is put at ease. The hint says "Tap a visitor to
  crown them", and README.md sends a gift to a neighbor only if the one who's tapped has one already.
- **What it did.** Lena, who stands behind Emeka, got the crown. Look shows it on Lena's card, at
  (761, 418), and not on Emeka's, at (766, 444). A gift can't be taken back, and Lena can never be
  calmed by a crown again.
- **How often.** In the same picture, Quinn's face at (169, 247) crowns Nadia, and Otto's at
  (224, 300) crowns Ada. At twenty moments a minute apart, I aimed `touches.give` at each face that
  no other visitor covered, and 124 of 1,027 crowns went to someone else.

### For the owner to decide

- **A gift doesn't ease the worry about something that's stolen.** This is README.md's open question.
  A visitor whose hat was with a monkey had worries of 10 about hats and 10 about cameras. A balloon
  left them at 10 and 2, where the ticket would have 2 and 2.
- **Calming runs out.** Once a visitor owns all six kinds, no tap can ease them again until a reload.
  With a worry of 10, such a visitor took none of the six gifts, and the worry stayed at 10.
- **On a phone, a long card hides part of the going rates.** At 390 by 800, the card of a visitor
  with six things covers the table's heading and its Balloon and Hat rows. So the count of hats held
  tightly can't be watched beside that card.
- **A clap during a pause makes no news until the world runs,** though a craze does.

### What I tried

- **The world,** for 28 hours on six seeds under the project's referee: left alone, with three random
  touches a second, with everyone given everything, with endless crazes and full stalls, with claps
  at thieves, and with one monkey at a time herded by claps. I also worked out the moving figures,
  the cards and the charts twice a second. Nothing panicked, and no rule broke.
- Two of the referee's checks were off in my copy. Its check of strides, a known false alarm, stopped
  three runs over a float's last digit, so I left it out of the last 24 hours. In place of its limits
  on progress I took measurements: nothing was away from its owner for over 189 seconds, and no
  visitor's errand ran over by more than 85.
- **The page,** in Chromium, for 26 minutes of the world's time with random claps, crates, gifts and
  crazes. Its going rates, and each chart's sentence and count of marks, matched a copy of the world
  that was given the same touches.
- A drag that ends on a panel, repeated taps on a full stall, 150 random steps, and pictures of a
  desktop and of a phone held both ways.
- I didn't try a real GPU, or listen to the clap.

## 2027-01-09, a second review, at 7c5a3e9

I looked at the page's input and panels, in the built site. I found two bugs. Neither loses anything
or breaks a rule that must always hold.

### Bug: Look, on a visitor's face, can open someone else's card

- **Input.** Open the page at 1280 by 800, and pause it before the world has moved. Choose Look, and
  click at (376, 564). That's the face of Zeke, who's in plain view in orange, with spectacles and a
  camera. Then choose Balloon, and click the same pixel.
- **The right answer.** Zeke's card opens, and then lists the balloon. The hint says "Tap a monkey or
  a visitor to see what they know", and the ticket wants the card to show a gift at work.
- **What it did.** The card was that of Milo, who stands behind Zeke: "Hat: worth 3, worry 3, held
  tightly". The balloon went to Zeke, so the open card didn't change, and the gift seemed to calm
  nobody. Look at (376, 590) shows that Zeke has it.
- **How often.** In the same picture, Priya's face at (734, 533) opens Kofi's card, and Ximena's at
  (173, 283) opens Quinn's. At twenty moments a minute apart, I aimed `subject_at` at each face with
  no figure or tree close in front. Of 681, it picked someone else for 146, and a monkey for 5 of
  those. It also missed 24 of 639 chests, but none of 129 sitting monkeys' faces.
- **It's not just the first review's bug again.** At 77 of those faces, and at all 24 chests, a gift
  goes to the right visitor while Look picks the wrong one.

### Bug: after a key is used on the terrace, a click on the key's or a chart's buttons is lost

- **Input.** At 1280 by 800, press Tab, so that the sight shows, and then K. Click the middle of the
  key's cross, at (1033, 546). Or at 1000 by 700, open the chart for hats, click the terrace, press +
  to zoom, and click the middle of "Start a craze", at (728, 327).
- **The right answer.** The key closes, or the craze starts, as README.md says and as they do when
  the sight isn't showing.
- **What it did.** The panel jumped 23 pixels down, out from under the pointer. The key stayed open,
  and no craze began. A second click, at the button's new place, started it. The chart's cross is
  missed in the same way. A chart that's in the sky, in a large window, isn't affected.

### For the owner to decide

- **A chart's dots can hide one another.** Every ransom has its dot, but at 390 by 800 and twenty
  minutes in, 14 of the 125 for hats were within a pixel of a later one that's drawn over them. The
  rule says that a chart "shows every ransom".
- **On a short phone, a chart covers its own row.** At 390 by 664, it hides the rows for cameras and
  crowns, so "the same row" can't close those. Its cross is still in view.
- **A very wide window shows where the scenery ends.** At 2560 by 660, the thicket stops short of
  both sides, and leaves flat green.

### What I tried

- **The built site,** in a plain Chromium with its own mouse, touch and key events: two buttons at
  once, a pinch from a single point, a long press, a finger that slips, huge turns of the wheel, Caps
  Lock, modifiers, the order of Tab, and a press that's held on a row while its figures change.
- **Three hours of the world** at four times the speed, with a chart open and no GPU. Nothing
  panicked, the heap stayed under 6 MB, and the count of elements held steady.
- **The clock,** at 30, 60, 144 and 240 frames a second, where a craze's time was right. At 8 it
  runs slow, as the code intends.
- **Pictures** in dark mode, on a tablet, on touch phones held both ways, and after shrinking the
  window to one pixel and back. A pile of toasts keeps off the tools on three phones, and goes away.
- **Tags,** each second for an hour. One hid any of another's bananas in only 33 of 14,973 sightings.
- **The clap's sound** starts by mouse and by touch, and its samples aren't silent. I didn't hear it,
  or try a real GPU or any other browser.
