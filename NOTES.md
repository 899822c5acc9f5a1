# Notes

## Open questions
None.

## Rules that always hold
### The steel
- Everyone on a bar owns exactly two sections of it.
- A torch adds three heat to its section and one to each side, and nothing anywhere else.
- Heat never decreases.
- A section's color follows the posted bands: bare 0–2, straw 3–5, brown 6–8, purple 9–11,
  blue 12–14, and gray from 15.
- A quenched section ignores all later heat, and stays quenched.
- Only its owner may quench a section.
- Nobody moves out of turn, and a turn is one move. Nobody who still has a section to play for is
  passed over, unless their turn is skipped.
- The steel is always what the bar's history replays to.
- Only the host starts a bar, and a workshop has one bar in play at a time.
- Every member gets one seat on a new bar, and every seat is dealt its wanted colors.
- Wanted colors never change once they're dealt, and nor does a bar that has ended.
- An exact match scores one point. Nothing else scores.
- A bar with a person other than the host on it is never scrapped unless someone other than the host
  has held the torch for 90 seconds.

### Bowing out
- Nobody can bow out anyone but themselves, not even the host. It can't be taken back.
- Bowing out of one bar never makes a move for you on another.
- Someone who has bowed out makes no more moves of their own on that bar. On each of their turns the
  game quenches, as their move, the leftmost of their sections that's neither quenched nor gray. It's
  one a turn even if that costs them a match, since the other can still be heated.

### Contests
- Only the host starts a contest, of 3, 5 or 7 bars, and only together with its first bar. It needs
  room in the workshop for all of them. A workshop has one contest open at a time.
- Its entrants are the members at its start, apprentices included, and never change.
- Each bar that finishes while it's open counts, and no other does.
- Its table comes from its entrants' own results on those bars, and nothing else. Once it has ended,
  its scores and winners never change.
- It ends in just three ways. It's decided the moment that the last bar it needs finishes. It's called
  off as soon as no bar is in play and no voter has yet to vote, or when a scrap leaves it without
  room in the workshop. So the host can't wipe out one that a rival wants to finish.
- The voters are the entrants who are people and are members now. Each casts or takes back only their
  own vote, and only between bars. Starting a bar clears the votes, and going clears your own.
- While it's open, the host may remove an entrant only if they walked away from the latest bar: their
  last turn on it was skipped, they held the torch when it was scrapped, or they bowed out of it.

### What people are called
- Starting a bar never changes what anyone is called.

### On a phone
- From 320 pixels wide, each band's label is over its own heats, and no screen scrolls sideways.
- Nothing covers Torch or Quench but a question that the player opened, and no message covers the
  picked section.

### Who may see and do what
- A **visitor** may read the rules, create an account and sign in.
- **Anyone signed in** may open a workshop, and is then its host. They may join one if they have its
  invitation code. They learn nothing about any other workshop.
- A **member** sees their workshop's people, invitation code, bars, contests, votes and standings.
  They see their own wanted colors, and nobody else's until that bar is finished.
- The **host** also starts contests, starts and scraps bars, adds apprentices, removes members, changes
  the invitation code and can hand over the job. The host sees no more than any other member, and
  can't put another person in the workshop.
- The host changes only by handing over, by leaving, or by a takeover that's allowed below.
- **Staff and admins** look after accounts. That gives them no way into a workshop.

## Other rules that you'd notice
### Playing
- A workshop holds up to six, and a bar needs at least two.
- Sections are dealt round like cards, so your two are never side by side. The first turn, and with
  it the first section, passes to the next member with each bar. If whoever last had it has left, it
  goes to whoever was next in line on that bar.
- Everyone is dealt one light color (straw or brown) and one dark (purple or blue), in either order.
- Any section can be torched, even a quenched one, which still warms its neighbors.
- Past blue the steel turns gray, which nobody wants.
- Once both of your sections are quenched or gray, you take no more turns on that bar.
- A bar is finished when every section is quenched or gray, or after 10 rounds. A section that has
  its wanted color then scores, whether or not it was quenched.
- A move that was chosen on an out-of-date screen is refused, and never played on a later turn.
- Once someone has held the torch for 90 seconds, anyone else in the workshop may skip their turn,
  unless they've bowed out.
- The host may scrap a bar only while someone else has held the torch for 90 seconds or more, or when
  everyone else on it is an apprentice. Onlookers don't count. The page offers it just then.
- A scrapped bar scores nothing, and its wanted colors are never shown to the others.
- An apprentice is played by the server, by the same rules, and knows only its own wanted colors.
- Standings go by points, and equal points share a place. They also give each player's contests won.
- On a phone, the section that you pick is kept in full view, clear of the pinned buttons. The bands'
  labels stay at the top of the screen as the bar scrolls, unless it's under 480 pixels high.
- While those buttons are pinned, messages go in a strip below them, which scrolls if they don't all
  fit. The newest is at its top.

### Bowing out of a bar
- It's offered to each person on the bar in play who has a section that's neither quenched nor gray,
  whoever has the torch, and asks for confirmation. The button is at the top of the screen, and is
  never pinned. If it stops being offered while the question is open, the question closes.
- It's refused, with the reason, for anyone else, from a screen that shows an earlier bar, and the
  second time.
- It isn't a move. So it doesn't put anyone's screen out of date, or start the 90 seconds or the 7 days
  again. The quenches that follow are moves, and nobody waits more than a couple of seconds for them.
- They score points and nerve as usual, and are dealt into the next bar.
- They're still a person on the bar. So they can't leave or be removed until it ends, it's no easier
  to scrap, and they may still skip someone else's turn.
- Every member sees who has bowed out, during the bar, after it and in its replay.

### Playing a contest
- Entrants rank by points, and then by nerve. An exact match earns its heat above the bottom of its
  band, so 0, 1 or 2 nerve, and a miss earns none. Entrants who are equal on both share a place.
- Once it's decided, everyone in first place wins, unless they have no points. One that's called off
  keeps its table, but has no winner. Its bars stay in the standings.
- Someone who joins after its start is a guest, who plays and scores in the standings, but has no
  place in it and no vote. The host may remove a guest as at any other time.
- An entrant who leaves or is removed keeps their score, can still win, and scores again if they
  return. An apprentice returns when one of the same name is added.
- A change of host changes nothing in a contest. If the last voter goes, it's called off.
- A vote that was cast on a screen from before the latest bar is refused.
- A finished bar of a contest shows each player's nerve, a guest's too.
- How a contest ended is announced until the next bar starts. While it's open, its table is below the
  bar. Members can look up every contest, with its table and the replays of the bars that counted.

### Coming and going
- Someone who joins during a bar watches it, and is dealt into the next.
- Nobody leaves or is removed while they're on a bar that's in play, even if the host started it at
  once. Their points stay in the standings after they've gone.
- Removing a person changes the invitation code, so that they can't come straight back. The host can
  also change it at any time, so it's shown even in a full workshop. The old code and its link stop
  working at once.
- If the host leaves, the person who has been there longest takes over. When the last person leaves,
  the workshop is deleted with its bars and contests.
- Once the latest bar, in play or ended, has gone 7 days without its start, a move, a skip or a scrap,
  any person who was dealt into it and is a member may take over as host. Leaving and joining again
  doesn't lose them that right. Nobody can take over before the first bar.
- A takeover moves only the host's job, and doesn't start the 7 days again. So an old host who was
  dealt into that bar can take the job straight back, until it changes or another is started.

### Names
- Within a workshop, namesakes are told apart by a number, as in "Bo" and "Bo (2)". That counts
  apprentices, and people who have left but are on its bars. Someone called You always gets a number.
- Only letters, their accents and marks, and digits tell names apart, as README.md says. A digit is 0
  to 9 in any script, so ² and Ⅷ don't count. Nor does a mark that follows no letter, or that's for
  symbols, such as a keycap or the stroke of ≠. Names in which nothing counts are all namesakes.
- At any moment every member sees the same label for a person, everywhere in that workshop, and its
  number stays visible when the name is cut short.
- Whoever was on a bar there first keeps the plain name, or else whoever joined first. If they have
  the same first bar, it's whoever had joined first when that started, even after leaving and
  rejoining. On a bar that was saved before that was recorded, it's whoever has the earlier seat.
- A number is passed over if it would give the name of someone who is really called "Bo (2)" or "Bo2".
- No name, of a person or a workshop, makes a page scroll sideways or reverses the text around it.
  Names are saved as they were typed, and shown without the characters that set a text's direction.

### Limits
- Each account can be in 100 workshops and start 1,000 bars a day. The day's count includes a
  contest's first bar, and starts that were refused. A restart clears it.
- A workshop holds 2,000 bars, after which its friends need a new one.
