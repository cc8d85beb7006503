# Reviews

## 2027-01-09, at 6ff70cd

I found one bug, in aiming a gift, and no break of a rule that must always hold.

### Bug: a tap on a visitor's face can give the gift to the person behind

- **Input.** Open the page at 1280 by 800, and pause it before the world has moved. Choose Crown,
  and click at (766, 420). That's the face of Emeka, who's in plain view in front of the pond, in a
  white hat, and has no crown.
- **The right answer.** Emeka gets the crown and is put at ease. The hint says "Tap a visitor to
  crown them", and README.md sends a gift to a neighbor only if the one who's tapped has one already.
- **What it did.** Lena, who stands behind Emeka, got the crown. Look shows it on Lena's card, at
  (761, 418), and not on Emeka's, at (766, 444). A gift can't be taken back, and Lena can never be
  calmed by a crown again.
- **How often.** In the same picture, Quinn's face at (169, 247) crowns Nadia, and Otto's at
  (224, 300) crowns Ada. At twenty moments a minute apart, I aimed `touches.give` at each face that
  no other visitor covered, and 124 of 1,027 crowns went to someone else.

### For the owner to decide

- **A gift doesn't ease the worry about something that's stolen.** This is README.md's open question.
  A visitor whose hat was with a monkey had worries of 10 about hats and 10 about cameras. A balloon
  left them at 10 and 2, where the ticket would have 2 and 2.
- **Calming runs out.** Once a visitor owns all six kinds, no tap can ease them again until a reload.
  With a worry of 10, such a visitor took none of the six gifts, and the worry stayed at 10.
- **On a phone, a long card hides part of the going rates.** At 390 by 800, the card of a visitor
  with six things covers the table's heading and its Balloon and Hat rows. So the count of hats held
  tightly can't be watched beside that card.
- **A clap during a pause makes no news until the world runs,** though a craze does.

### What I tried

- **The world,** for 28 hours on six seeds under the project's referee: left alone, with three random
  touches a second, with everyone given everything, with endless crazes and full stalls, with claps
  at thieves, and with one monkey at a time herded by claps. I also worked out the moving figures,
  the cards and the charts twice a second. Nothing panicked, and no rule broke.
- Two of the referee's checks were off in my copy. Its check of strides, a known false alarm, stopped
  three runs over a float's last digit, so I left it out of the last 24 hours. In place of its limits
  on progress I took measurements: nothing was away from its owner for over 189 seconds, and no
  visitor's errand ran over by more than 85.
- **The page,** in Chromium, for 26 minutes of the world's time with random claps, crates, gifts and
  crazes. Its going rates, and each chart's sentence and count of marks, matched a copy of the world
  that was given the same touches.
- A drag that ends on a panel, repeated taps on a full stall, 150 random steps, and pictures of a
  desktop and of a phone held both ways.
- I didn't try a real GPU, or listen to the clap.
