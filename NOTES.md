# Notes

## Open questions
The brief is silent on these. Each has the answer that the app gives today.

- **Can blue be overshot?** Yes. Past blue the steel turns gray, which nobody wants. Otherwise a
  wanted blue could never be lost.
- **Does a section have to be quenched to score?** No. It scores if it has the wanted color when the
  bar is finished. Quenching is how you make sure of that.
- **When is a bar finished?** When every section is quenched or gray, or after 10 rounds. Without
  the limit, players who torch only quenched steel could go on forever.
- **What if someone walks away?** After 90 seconds anyone else in the workshop may skip their turn.
  The host may also scrap the bar.
- **May the host scrap a bar that they're losing?** Yes, so a host can wipe out a rival's match, or
  deal again until they like their colors and seat. They can also keep someone from leaving, by
  starting the next bar at once. Instead, a scrap could need a second player's consent.
- **What if the host never comes back, or their account is disabled?** Nobody else can start a bar,
  so the others need a new workshop and lose their standings. Instead, any member could take over
  after some days.
- **Can someone who left come back uninvited?** Yes. Only a removal changes the code, so a pest who
  leaves before being removed keeps a code that works. Instead, the host could change it at will.
- **Do names have to be told apart?** No. Two players can both be "Bo", or one can be "You", and the
  bar labels their sections alike. A name can also hold a character that reverses the text after it.
  Instead, the page could number namesakes, and sign-up could refuse such characters.
- **How much may one account save?** A person can be in 100 workshops and start 1,000 bars a day, and
  a workshop holds 2,000 bars, after which its friends need a new one. Without limits, anyone who
  creates an account could fill the server. They're in share/limits.stet. The day's count includes
  starts that were refused, and a restart clears it.

## Rules that always hold
### The steel
- Everyone on a bar owns exactly two sections of it.
- A torch adds three heat to its section and one to each side, and nothing anywhere else.
- Heat never decreases.
- A section's color follows the posted bands: bare 0–2, straw 3–5, brown 6–8, purple 9–11,
  blue 12–14, and gray from 15.
- A quenched section ignores all later heat, and stays quenched.
- Only its owner may quench a section.
- Nobody moves out of turn, and a turn is one move. Nobody who still has a section to play for is
  passed over, unless their turn is skipped.
- The steel is always what the bar's history replays to.
- Only the host starts a bar, and a workshop has one bar in play at a time.
- Every member gets one seat on a new bar, and every seat is dealt its wanted colors.
- Wanted colors never change once they're dealt, and nor does a bar that has ended.
- An exact match scores one point. Nothing else scores.

### Who may see and do what
- A **visitor** may read the rules, create an account and sign in.
- **Anyone signed in** may open a workshop, and is then its host. They may join one if they have its
  invitation code. They learn nothing about any other workshop.
- A **member** sees their workshop's people, invitation code, bars and standings. They see their own
  wanted colors, and nobody else's until that bar is finished.
- The **host** also starts and scraps bars, adds apprentices, removes members and can hand over the
  job. The host sees no more than any other member, and can't put another person in the workshop.
- **Staff and admins** look after accounts. That gives them no way into a workshop.

## Other rules that you'd notice
- A workshop holds up to six, and a bar needs at least two.
- Sections are dealt round like cards, so your two are never side by side. The first turn, and with
  it the first section, passes to the next member with each bar. If whoever last had it has left, it
  goes to whoever was next in line on that bar.
- Everyone is dealt one light color (straw or brown) and one dark (purple or blue), in either order.
- Any section can be torched, even a quenched one, which still warms its neighbors.
- Once both of your sections are quenched or gray, you take no more turns on that bar.
- A move that was chosen on an out-of-date screen is refused, and never played on a later turn.
- A scrapped bar scores nothing, and its wanted colors are never shown to the others.
- Someone who joins during a bar watches it, and is dealt into the next.
- Nobody leaves or is removed while they're on a bar that's in play. Their points stay in the
  standings after they've gone.
- Removing a person changes the invitation code, so that they can't come straight back.
- If the host leaves, the person who has been there longest takes over. When the last person leaves,
  the workshop is deleted with its bars.
- An apprentice is played by the server, by the same rules, and knows only its own wanted colors.
- Standings go by points, and equal points share a place.
