# Notes

Each topic begins with the rules that must always hold. After them come its other rules that a player
would notice, unless SPEC.md or README.md gives them.

## The steel and the turns
Always:
- Everyone on a bar owns exactly two sections of it, and only its owner may quench a section.
- A torch adds three heat to its section and one to each side, and nothing anywhere else.
- Heat never decreases. A quenched section ignores all later heat, and stays quenched.
- A section's color follows the posted bands: bare 0–2, straw 3–5, brown 6–8, purple 9–11,
  blue 12–14, and gray from 15.
- Nobody moves out of turn, and a turn is one move. Nobody who has a section that's neither quenched
  nor gray is passed over, unless their turn is skipped.
- The steel is always what the bar's history replays to.
- Only the host starts a bar, and a workshop has one bar in play at a time.
- Every member gets one seat on a new bar, and every seat is dealt its wanted colors.
- Wanted colors never change once they're dealt, and nor does a bar that has ended.
- An exact match scores one point. Nothing else scores.

Also:
- Sections are dealt round like cards, so your two are never side by side. The first section goes with
  the first turn.
- Torching a quenched section still warms its neighbors.
- A move that was chosen on an out-of-date screen is refused, and never played on a later turn.

## Scrapping a bar
Always:
- A bar with a person other than the host on it, even one who has bowed out, is only scrapped while
  someone other than the host has held the torch for 90 seconds or more.

Also:
- If everyone else on it is an apprentice, the host may scrap it at once, whoever is watching.
- The page offers a scrap just when it's allowed.
- A scrapped bar's wanted colors are never shown to the others.

## Bowing out
Always:
- Nobody can bow out anyone but themselves, not even the host. It can't be taken back.
- It's for one bar, so no move is ever made for them on another.
- They make no more moves of their own on that bar. On each of their turns the game quenches, as their
  move, the leftmost of their sections that's neither quenched nor gray. It's one a turn even if that
  costs them a match, since the other can still be heated.

Also:
- It's offered to each person on the bar in play who has a section that's neither quenched nor gray,
  whoever has the torch. It's refused, with the reason, for anyone else, from a screen that shows an
  earlier bar, and the second time.
- Its button is at the top of the screen, is never pinned, and asks for confirmation. If it stops being
  offered while the question is open, the question closes.
- It isn't a move, so it doesn't put anyone's screen out of date, or start the 90 seconds or the 7 days
  again. The quenches that follow are moves.
- Every member sees who has bowed out, during the bar, after it and in its replay.

## Contests
Always:
- Only the host starts a contest, of 3, 5 or 7 bars, and only together with its first bar. It needs
  room in the workshop for all of them. A workshop has one contest open at a time.
- Its entrants are the members at its start, apprentices included, and never change.
- Each bar that finishes while it's open counts, and no other does.
- Its table comes from its entrants' own results on those bars, and nothing else. Once it has ended,
  its scores and winners never change.
- It ends in just three ways. It's decided the moment that the last bar it needs finishes. It's called
  off as soon as no bar is in play and no voter has yet to vote, which includes when the last voter
  goes. And it's called off when a scrap leaves it without room in the workshop. So the host can't wipe
  out one that a rival wants to finish.
- The voters are the entrants who are people and are members now. Each casts or takes back only their
  own vote, and only between bars. Starting a bar clears the votes, and going clears your own.
- While it's open, the host may remove an entrant only if they walked away from the latest bar: their
  last turn on it was skipped, they held the torch when it was scrapped, or they bowed out of it.

Also:
- One that's called off keeps its table, but has no winner. Its bars stay in the standings.
- Someone who joins after its start is a guest, who plays and scores in the standings, but has no
  place in it and no vote.
- An entrant who leaves or is removed keeps their score, can still win, and scores again if they
  return. An apprentice returns when one of the same name is added.
- A vote that was cast on a screen from before the latest bar is refused.
- A finished bar of a contest shows each player's nerve, a guest's too.
- How a contest ended is announced until the next bar starts. While it's open, its table is below the
  bar. Members can look up every contest, with its table and the replays of the bars that counted.

## Who may see and do what
Always:
- A **visitor** may read the rules, create an account and sign in.
- **Anyone signed in** may open a workshop, and is then its host. They may join one if they have its
  invitation code. They learn nothing about any other workshop.
- A **member** sees their workshop's people, invitation code, bars, contests, votes and standings.
  They see their own wanted colors, and nobody else's until that bar is finished.
- The **host** also starts contests, starts and scraps bars, adds apprentices, removes members, changes
  the invitation code and can hand over the job. The host sees no more than any other member, and
  can't put another person in the workshop.
- **Staff and admins** look after accounts. That gives them no way into a workshop.

## Coming, going and changing the host
Always:
- The host changes only by handing over, by leaving, or by a takeover that's allowed below.

Also:
- Someone who joins during a bar watches it, and is dealt into the next.
- Nobody leaves or is removed while they're on a bar that's in play, even if they've bowed out of it or
  the host started it at once. Their points stay in the standings after they've gone.
- The invitation code is shown even in a full workshop, since the host can change it at any time. When
  it changes, the old code and its link stop working at once, so nobody who is removed comes straight
  back.
- If the host leaves, the person who has been there longest takes over. When the last person leaves,
  the workshop is deleted with its bars and contests.
- Once the latest bar, in play or ended, has gone 7 days without its start, a move, a skip or a scrap,
  any person who was dealt into it and is a member may take over as host. Leaving and joining again
  doesn't lose them that right. Nobody can take over before the first bar.
- A takeover moves only the host's job, and doesn't start the 7 days again. So an old host who was
  dealt into that bar can take the job straight back, until it changes or another is started.

## Names
Always:
- Starting a bar never changes what anyone is called.

Also:
- A workshop's namesakes include its apprentices, and people who have left but are on its bars. Someone
  called You always gets a number.
- README.md says what tells names apart. A digit there is 0 to 9 in any script, so ² and Ⅷ don't count.
  Nor does a mark that follows no letter, or that's for symbols, such as a keycap or the stroke of ≠.
  Names in which nothing counts are all namesakes.
- Whoever was on a bar there first keeps the plain name, or else whoever joined first. If they have
  the same first bar, it's whoever had joined first when that started, even after leaving and
  rejoining. On a bar that was saved before that was recorded, it's whoever has the earlier seat.
- A number is passed over if it would give the name of someone who is really called "Bo (2)" or "Bo2".
- At any moment every member sees the same label for a person, everywhere in that workshop, and its
  number stays visible when the name is cut short.
- No name, of a person or a workshop, reverses the text around it. Names are saved as they were typed,
  and shown without the characters that set a text's direction.

## On a phone
Always:
- From 320 pixels wide, each band's label is over its own heats, and no screen scrolls sideways,
  whatever the names on it.
- Nothing covers Torch or Quench but a question that the player opened, and no message covers the
  picked section.

Also:
- Torch and Quench are pinned to the foot of the screen, and the picked section is kept in full view
  above them. Messages go in a strip below them, with the newest at its top, which scrolls if they
  don't all fit.
- The bands' labels stay at the top of the screen as the bar scrolls, unless it's under 480 pixels high.
