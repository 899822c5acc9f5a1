# Reviews

## 2027-01-09, after bowing out (at e3fdf7e)

Two small bugs, both in what the page shows. I found none in play, scores, secrets or saved data.

### Bugs

**1. A name with an invisible character gets no number, so a player can pass for another, or for "You".**
- Input: Ann hosts, and Bo is a member. Another person signs up as "Bo" followed by U+FFFC (the object
  replacement character), and joins. "Bo" followed by U+2800 (the blank braille pattern) or U+FFF9 does
  the same. A third signs up as "You" followed by U+2800. Ann starts a bar.
- Right answer: "Bo", "Bo (2)" and "You (2)". NOTES.md says that telling namesakes apart "ignores case,
  extra spaces and invisible characters", and that someone called You always gets a number. README.md's
  exception is for look-alike letters, and Chromium draws nothing for these.
- What it did: nobody got a number. Ann's list of toolmakers shows "Bo" twice, so she can't tell which
  to remove or make host. Both Bos' sections are tagged "Bo". The third player's are tagged "You", as
  her own are, though not in orange. U+00A0 and U+00AD do get a number.

**2. On a phone 320 pixels wide, the posted bands label the wrong part of the gauge, and the page scrolls sideways.**
- Input: six players with short names are on a bar. At 320 by 700, Ann picks her own section 7.
- Right answer: each band's label is over its own notches, and everything fits, as at 360 and wider.
  src/phone.tests counts 320 as a phone's width.
- What it did: the labels are wider than the gauges, so her purple target is under "Brown 6–8". "15+"
  is cut off, the pinned Torch button ends at x = 325, and the site's title spills out of its header.
  The heats, the wanted colors' tags and the forecast are right.

### For the owner to decide
I saw each of these. NOTES.md or README.md allows it, or says nothing, but it could hurt a player.
- **Bowing out can cost a match.** Bo has straw at 4 and bows out on Ann's turn. She torches it, and
  it's quenched at 7. This is the open question in NOTES.md.
- **Bowing out lets the host wipe out a contest.** Bo leads 1 to 0, and bows out of bar 2. Ann removes
  him, and her one vote then calls the contest off. The confirmation doesn't say that he can be removed.
- **The host can scrap a rival's match with one helper.** A second account or a friend holds the torch
  for 90 seconds. Or Ann holds it herself, and hands the host's job to an onlooker, who scraps at once.
- **The host can keep someone from leaving,** by starting the next bar as soon as one ends. Bowing out
  doesn't get them out, and nor can they leave while the host sits on the torch.
- **A tab in the background never says "Your turn".** Its title only changes once it's shown again. Bo's
  was unchanged 100 seconds into his turn, by when he could be skipped.
- **The question for leaving can be out of date.** Ann's says "Your points stay in the standings. If the
  others all leave too, it will be deleted." Bo leaves while it's open, and her answer deletes the
  workshop with its bars, without the warning that the last person usually gets.
- **A newcomer can take a player's label.** Someone who signs up as "Bo (2)" and joins during a bar gets
  that label, and the player who had it becomes "Bo (3)". "Bo" with a Cyrillic "о" gets no number.

### What I tried
- On the built server, six contests of 7 bars for six players, with random moves and bowing out. Heats,
  points, nerve, winners and standings all agreed with a separate model. Each start, move and bowing out
  was sent two or three times at once, a stranger tried each move, and the server was killed eight times,
  each just after someone pressed Bow out. Nobody was sent a rival's order at the start of a bar.
- The limits: 100 workshops of apprentices playing at once, while six who bowed out of another bar
  finished it in 1.3 s. Then 2,000 bars in one workshop, where the standings took 50 ms, a restart kept
  them, and deleting the workshop took 74 ms.
- In scenes: the Skip and Scrap countdowns across turns, questions left open while play moved on, a
  takeover coming due on an open page, removal with three screens open, replays with Back, reload and
  bad addresses, inviting an address that has an account, 450 random steps by three players, odd names,
  and widths from 320 to 1,280.

## 2027-01-09, a second look (at c40808a)

This looked where the review above didn't: accounts and sessions, upgrades and damaged data, outages,
and the built page in a real browser. It found one small bug. I didn't retry the two above.

### Bugs

**1. Two namesakes can swap labels when a bar starts.**
- Input: Ann plays two bars against the apprentice Cinder, and then removes it. Bo joins, Ann adds an
  apprentice again, and a second Bo joins. They're shown as "Bo" and "Bo (2)". Ann starts bar 3.
- Right answer: they're still "Bo" and "Bo (2)". NOTES.md says "Whoever was on a bar there first keeps
  the plain name, or else whoever joined first". Bar 3 is the first for both, so joining decides.
- What it did: the first Bo became "Bo (2)", and the second became "Bo". The first Bo's open page went
  from "Bo (you)" to "Bo (2) (you)", and said "Bo has the torch" of the other man, with no notice.
  The same happens with a person in Cinder's place, who leaves and rejoins between the two Bos. I
  played that bar out, and they stayed swapped.

### For the owner to decide
I saw each of these. NOTES.md or README.md allows it, or says nothing, but it could hurt a player.
- **On a phone, a refusal covers Torch and Quench until it's dismissed.** Six are on a bar, at 390 by
  800. Ann tries to leave, is refused, and picks a section. The message still lay over both pinned
  buttons after 92 seconds, by when she could be skipped, and a tap on either did nothing.
- **Leaving and rejoining can cost someone else the first turn.** Ann, Bo and Cy play a contest of 3.
  Ann opens bar 1 and Bo opens bar 2. Bo leaves and rejoins, and Ann opens bar 3, so Cy never does.
- **The 90 seconds run while the server is down.** It was killed as Bo's turn began, and was back 92
  seconds later. Ann's scrap was accepted at once, before Bo's page had reconnected.
- **The last vote doesn't always ask first.** Bo leads a contest and votes to call it off, and Ann's vote
  arrives while his is on its way. It's called off for good, though he was never asked to confirm.
- **A workshop can be left without a host for good.** Ann's latest bar was practice with an apprentice.
  Bo joins, and her account is then disabled. His takeover is still refused after 8 days.
- **A player can have no visible name.** A name of just U+202E is accepted, though one of just U+200B
  counts as blank. Their row in the list has no name, and the bench says only "has the torch".
- **An ordinary name can have a look-alike.** "O'Hara" and "O’Hara" get no number.
- **A good invitation can be called wrong.** Given "Fancy a game? " and then the link, or the link and
  then " see you there", the server finds no workshop with that code. The link alone works.

### What I tried
- Data saved by three earlier releases (937cf95, 7c6e056 and 28c03e3), each killed during a bar, the
  last in a contest. This one kept their sessions, steel, wanted colors and points, and finished the
  bar. Each old release then refused the upgraded data, and a second server refused a folder in use.
- Each saved file halved, cut at its end, changed by one bit, and deleted. The server either refused to
  start or gave the same bars and points. A data folder that's reached through a link works.
- In Chromium, against the built server: nine tabs for one player, Back after signing out, a second
  tab after signing out, someone else signing in where a session ended with a question open, double
  taps on sections, double clicks on the People screen, and a 92-second outage with the page open.
- In scenes: an expired code for joining, a reload while waiting for one, signing up with an address
  that's taken, lost replies to a password change and to leaving, bowing out while offline, and phones
  on their side down to 280 pixels high.
- The limits on several cores: the 1,001st start is refused, and guessing codes through the page's live
  queries is throttled like any other call. In a scene, starts were allowed again after 24 hours.
- A workshop of 1,995 bars in 665 contests. The list of contests agreed with the standings' wins, and a
  move reached the rival's page within 0.3 s while 80 other workshops played.
- Namesakes by a combining accent, ß, a final sigma and a tab, which all get their number.
