# Reviews

## 2027-01-09, after bowing out (at e3fdf7e)

Two small bugs, both in what the page shows. I found none in play, scores, secrets or saved data.

### Bugs

**1. A name with an invisible character gets no number, so a player can pass for another, or for "You".**
- Input: Ann hosts, and Bo is a member. Another person signs up as "Bo" followed by U+FFFC (the object
  replacement character), and joins. "Bo" followed by U+2800 (the blank braille pattern) or U+FFF9 does
  the same. A third signs up as "You" followed by U+2800. Ann starts a bar.
- Right answer: "Bo", "Bo (2)" and "You (2)". NOTES.md says that telling namesakes apart "ignores case,
  extra spaces and invisible characters", and that someone called You always gets a number. README.md's
  exception is for look-alike letters, and Chromium draws nothing for these.
- What it did: nobody got a number. Ann's list of toolmakers shows "Bo" twice, so she can't tell which
  to remove or make host. Both Bos' sections are tagged "Bo". The third player's are tagged "You", as
  her own are, though not in orange. U+00A0 and U+00AD do get a number.

**2. On a phone 320 pixels wide, the posted bands label the wrong part of the gauge, and the page scrolls sideways.**
- Input: six players with short names are on a bar. At 320 by 700, Ann picks her own section 7.
- Right answer: each band's label is over its own notches, and everything fits, as at 360 and wider.
  src/phone.tests counts 320 as a phone's width.
- What it did: the labels are wider than the gauges, so her purple target is under "Brown 6–8". "15+"
  is cut off, the pinned Torch button ends at x = 325, and the site's title spills out of its header.
  The heats, the wanted colors' tags and the forecast are right.

### For the owner to decide
I saw each of these. NOTES.md or README.md allows it, or says nothing, but it could hurt a player.
- **Bowing out can cost a match.** Bo has straw at 4 and bows out on Ann's turn. She torches it, and
  it's quenched at 7. This is the open question in NOTES.md.
- **Bowing out lets the host wipe out a contest.** Bo leads 1 to 0, and bows out of bar 2. Ann removes
  him, and her one vote then calls the contest off. The confirmation doesn't say that he can be removed.
- **The host can scrap a rival's match with one helper.** A second account or a friend holds the torch
  for 90 seconds. Or Ann holds it herself, and hands the host's job to an onlooker, who scraps at once.
- **The host can keep someone from leaving,** by starting the next bar as soon as one ends. Bowing out
  doesn't get them out, and nor can they leave while the host sits on the torch.
- **A tab in the background never says "Your turn".** Its title only changes once it's shown again. Bo's
  was unchanged 100 seconds into his turn, by when he could be skipped.
- **The question for leaving can be out of date.** Ann's says "Your points stay in the standings. If the
  others all leave too, it will be deleted." Bo leaves while it's open, and her answer deletes the
  workshop with its bars, without the warning that the last person usually gets.
- **A newcomer can take a player's label.** Someone who signs up as "Bo (2)" and joins during a bar gets
  that label, and the player who had it becomes "Bo (3)". "Bo" with a Cyrillic "о" gets no number.

### What I tried
- On the built server, six contests of 7 bars for six players, with random moves and bowing out. Heats,
  points, nerve, winners and standings all agreed with a separate model. Each start, move and bowing out
  was sent two or three times at once, a stranger tried each move, and the server was killed eight times,
  each just after someone pressed Bow out. Nobody was sent a rival's order at the start of a bar.
- The limits: 100 workshops of apprentices playing at once, while six who bowed out of another bar
  finished it in 1.3 s. Then 2,000 bars in one workshop, where the standings took 50 ms, a restart kept
  them, and deleting the workshop took 74 ms.
- In scenes: the Skip and Scrap countdowns across turns, questions left open while play moved on, a
  takeover coming due on an open page, removal with three screens open, replays with Back, reload and
  bad addresses, inviting an address that has an account, 450 random steps by three players, odd names,
  and widths from 320 to 1,280.
