# Notes

## Open questions
There are none.

## Rules that always hold
### The steel
- Everyone on a bar owns exactly two sections of it.
- A torch adds three heat to its section and one to each side, and nothing anywhere else.
- Heat never decreases.
- A section's color follows the posted bands: bare 0–2, straw 3–5, brown 6–8, purple 9–11,
  blue 12–14, and gray from 15.
- A quenched section ignores all later heat, and stays quenched.
- Only its owner may quench a section.
- Nobody moves out of turn, and a turn is one move. Nobody who still has a section to play for is
  passed over, unless their turn is skipped.
- The steel is always what the bar's history replays to.
- Only the host starts a bar, and a workshop has one bar in play at a time.
- Every member gets one seat on a new bar, and every seat is dealt its wanted colors.
- Wanted colors never change once they're dealt, and nor does a bar that has ended.
- An exact match scores one point. Nothing else scores.
- A bar with a person other than the host on it is never scrapped unless someone other than the host
  has held the torch for 90 seconds.

### Who may see and do what
- A **visitor** may read the rules, create an account and sign in.
- **Anyone signed in** may open a workshop, and is then its host. They may join one if they have its
  invitation code. They learn nothing about any other workshop.
- A **member** sees their workshop's people, invitation code, bars and standings. They see their own
  wanted colors, and nobody else's until that bar is finished.
- The **host** also starts and scraps bars, adds apprentices, removes members, changes the
  invitation code and can hand over the job. The host sees no more than any other member, and can't
  put another person in the workshop.
- The host changes only by handing over, by leaving, or by a takeover that's allowed below.
- **Staff and admins** look after accounts. That gives them no way into a workshop.

## Other rules that you'd notice
### Playing
- A workshop holds up to six, and a bar needs at least two.
- Sections are dealt round like cards, so your two are never side by side. The first turn, and with
  it the first section, passes to the next member with each bar. If whoever last had it has left, it
  goes to whoever was next in line on that bar.
- Everyone is dealt one light color (straw or brown) and one dark (purple or blue), in either order.
- Any section can be torched, even a quenched one, which still warms its neighbors.
- Past blue the steel turns gray, which nobody wants.
- Once both of your sections are quenched or gray, you take no more turns on that bar.
- A bar is finished when every section is quenched or gray, or after 10 rounds. A section that has
  its wanted color then scores, whether or not it was quenched.
- A move that was chosen on an out-of-date screen is refused, and never played on a later turn.
- Once someone has held the torch for 90 seconds, anyone else in the workshop may skip their turn.
- The host may scrap a bar only while someone else has held the torch for 90 seconds or more, or when
  everyone else on it is an apprentice. Onlookers don't count. The page offers it just then.
- A scrapped bar scores nothing, and its wanted colors are never shown to the others.
- An apprentice is played by the server, by the same rules, and knows only its own wanted colors.
- Standings go by points, and equal points share a place.

### Coming and going
- Someone who joins during a bar watches it, and is dealt into the next.
- Nobody leaves or is removed while they're on a bar that's in play, even if the host started it at
  once. Their points stay in the standings after they've gone.
- Removing a person changes the invitation code, so that they can't come straight back. The host can
  also change it at any time, so it's shown even in a full workshop. The old code and its link stop
  working at once.
- If the host leaves, the person who has been there longest takes over. When the last person leaves,
  the workshop is deleted with its bars.
- Once the latest bar, in play or ended, has gone 7 days without its start, a move, a skip or a scrap,
  any person who was dealt into it and is a member may take over as host. Leaving and joining again
  doesn't lose them that right. Nobody can take over before the first bar.
- A takeover moves only the host's job, and doesn't start the 7 days again. So an old host who was
  dealt into that bar can take the job straight back, until it changes or another is started.

### Names
- Within a workshop, namesakes are told apart by a number, as in "Bo" and "Bo (2)". That counts
  apprentices, and people who have left but are on its bars. It ignores case, extra spaces and
  invisible characters. Someone called You always gets a number.
- At any moment every member sees the same label for a person, everywhere in that workshop, and its
  number stays visible when the name is cut short.
- Whoever was on a bar there first keeps the plain name, or else whoever joined first. A number is
  passed over if it would give the name of someone who is really called "Bo (2)".
- No name, of a person or a workshop, makes a page scroll sideways or reverses the text around it.
  Names are saved as they were typed, and shown without the characters that set a text's direction.

### Limits
- Each account can be in 100 workshops and start 1,000 bars a day. The day's count includes starts
  that were refused, and a restart clears it.
- A workshop holds 2,000 bars, after which its friends need a new one.
