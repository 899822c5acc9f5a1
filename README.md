# From Straw to Blue

A game of nerve for two to six friends, along one steel bar. Each owns two sections, and secretly needs a particular color in each. On your turn you torch any section, which warms its neighbors too, or quench one of your own. Exact matches score.

Friends gather in a *workshop* by its invitation link, and play bar after bar, with standings and a replay of every bar. The host can fill a place with an *apprentice*, which the server plays, so you can try it alone. NOTES.md has all the rules.

For a fresh start and a finish, the host can start a *contest* of 3, 5 or 7 bars. The most points wins it, and ties are broken by *nerve*, which is how far into its band each match was heated.

A player who has to go can *bow out* of a bar. The game then quenches their remaining sections, one on each of their turns, and they score as usual.

A workshop's tab says "Your turn" in its title. In a hidden tab that comes and goes within 10 seconds of the turn, so long as the browser keeps the page running. Browsers may slow a hidden page to once a minute, or stop it, as phones usually do, and then the title is late or waits until you come back.

The host can only scrap a rival's bar once someone else has held the torch for 90 seconds. That rule doesn't try to catch a host with a second account, who can stall with that account and then scrap the bar.

Namesakes are told apart by a number, as in "Bo" and "Bo (2)". In telling them apart, only letters of any script, their accents and marks, and digits count. Case, spaces, punctuation, symbols and the characters that Unicode calls invisible don't, so "Jo Ann" and "joann!" are namesakes, and "Zoe" and "Zoë" aren't. Look-alike letters aren't caught, so a Bo with a Cyrillic "о" gets no number.

    stet run    # then open http://127.0.0.1:8080 and create an account
    stet prove
    stet test

It needs Node 22.15 or later, and no settings. Until you set up mail, the code for joining is printed in the terminal.

Start reading at share/steel.stet for the heat, src/bar.stet for the turns, src/contest.stet for contests, src/state.stet for what's saved, src/consistency.stet for how the rows agree, src/labels.stet for what people are called, and src/access.stet for who may see what. The page is in site/src/.

## What's proved
An *order* is the pair of colors that a player secretly wants. "Where the proofs stop", below, has the gaps that several rules share.

Of bars and workshops, whatever anyone sends and whatever turn the server takes:
- Heat never decreases, a quenched section never changes, and only its owner quenches a section. A quench for someone who has bowed out counts as theirs.
- A bar changes in just four ways: the player with the torch makes one move, their turn is skipped after 90 seconds, a player bows out, or the host scraps it. Once it has ended it doesn't change, and it's only deleted with its workshop.
- If the host has a human rival on a bar, it's only scrapped once someone other than the host has held the torch for 90 seconds. The host here is whoever has the job at the moment of the scrap.
- Nobody bows out anyone but themselves, or takes it back, and bowing out changes nothing else on the bar. From then on their turn there is never skipped, and their only move is to quench their leftmost section that's neither quenched nor gray.
- Only the host starts a bar, and only when the one before it has ended. It starts bare, on its first turn, with nobody bowed out. Each member gets one seat, and so two sections.
- Whoever went first on one bar goes last on the next. If they've left, the first turn goes to whoever was next in line.
- Every seat is dealt an order, which belongs to its player and never changes.
- A player stays in the workshop while their bar is in play, and only the latest bar can be in play.
- Replaying a bar's moves, as the page does to draw it, gives the steel that's saved.
- Apart from the host, nobody changes a workshop except by joining, leaving or taking it over themselves. Not even the host can put another person in it, or delete it while another person is there. Nobody is in it twice, and its bars go when it does.
- The host changes only by handing over, by leaving, or by a takeover. Only a member who was dealt into the latest bar takes over, and only once it has gone 7 days without its start, a move or a skip. A takeover moves nothing but the host's job. That a scrap also starts the 7 days again is only tested.
- Nobody opens or joins a workshop once they're in 100, and no workshop gets more than 2,000 bars.

Of contests, in the same way:
- Only the host starts one, of 3, 5 or 7 bars, together with its first bar. No other can be open, and the workshop must have room for its bars.
- Its entrants and its length never change. That the entrants are just the members at its start is only tested.
- It counts each bar that finishes while it's open, once, and no other. It's decided just when it has them all.
- It's called off only between bars, when every voter has voted or a scrap has left it without room. It never stays open once either is so. The voters are the entrants who are people and are still members.
- Nobody casts or takes back another's vote, and only a voter votes, between bars. Starting a bar clears the votes, and a voter who goes loses theirs.
- While it's open, an entrant is only removed if they walked away from the latest bar: their last turn was skipped, they bowed out, or it was scrapped on their turn. That a scrap keeps the record of whose turn it was is only tested.
- Once it has ended it never changes, and it's only deleted with its workshop. Its scores and winners come only from its bars and their orders, so they don't change either.

Of moves, scores and names:
- A torch adds three heat, and one on each side, except to quenched steel.
- The player with the torch may torch any section, or quench one of their own that isn't quenched yet. After 90 seconds, anyone else may skip them. No other move is allowed, and none of these is if that player has bowed out.
- Each move is logged once, and starts the 90 seconds again. The torch then goes to the very next player with a section that's neither quenched nor gray. A bar finishes just when nobody has a turn left in its ten rounds.
- The server is only due to take a person's turn if they've bowed out of that bar, and then it always is, within two seconds. That it does so on time is only tested.
- Each new bar records the order in which its players had joined, and that record never changes. That labels go by it, so that starting a bar changes nobody's, is only tested.
- Turns go round in the order that the members joined, and joining and leaving keep the others in that order.
- Each heat has the color of its posted band. A player scores one point for each of their two sections that has the color wanted there. Each match earns its heat above the bottom of its band as nerve, and a miss earns none.
- Everyone who is given a label in a workshop, such as "Bo (2)", gets a different one, and nobody's is "You". Finding everyone who needs one, and which characters count in telling labels apart, are only tested.

Of the server's answers:
- It accepts a move, bowing out, a scrap, a vote, a takeover, or the start of a bar or a contest, just when the rules allow it, unless the account is over its limit on calls or starts. The move that's played is the one that was sent.
- Each person on a bar in play who has a section that's neither quenched nor gray can bow out of it, once. That changes no other bar, and every torch and quench that they then send there is refused.
- It says that you can scrap a bar now, or take over from the host, just when the rules let you. The page's countdown to a scrap is only tested.
- Someone who is removed is out. An apprentice is never handed the host's job.
- The invitation code is replaced when a person is removed, and whenever the host asks. Nobody else can ask, and asking changes nothing else about any workshop or bar. That the new code differs from the old one is only tested.
- Only its members can fetch a workshop's details, bars, contests and standings, and your list has just your own workshops. Joining takes that workshop's code. Anyone who has the code can also see the workshop's name, host and members without joining.
- A member is sent the bar as it's saved, with who has bowed out, and with each wanted color that they may see on the right section.
- The standings list everyone who has finished a bar, once each, with the totals from just their own seats on finished bars, and the number of contests that they've won. The highest comes first, and equal points share a place.
- A contest's table lists each entrant once and nobody else, with the points and nerve from just their own seats on its finished bars. It goes by points and then nerve, and those equal on both share a place.
- Once a contest is decided, its winners are just the entrants in first place, if they have a point. A workshop's list of contests leaves none out.

Of secrets:
- Until a bar is finished, someone else's order makes no difference to anything that the game sends you, even a refusal. Nor does it affect what your own actions do to any workshop, bar, contest or name. That holds for rivals and the host too.
- An apprentice makes the same move whatever the other players want. The quench for someone who has bowed out is the same whatever anyone wants, themselves included.
- Orders are saved sealed. Only two functions can open one, and they open only your own or those of a finished bar. Nor can code outside src/state.stet work one out by comparing it with a sealed guess.

### Where the proofs stop
- They take Stet's store and sign-in on trust, and say nothing of a call that panics.
- They share a few things with the code, so a mistake in one would go unnoticed by them. Those are the numbers in share/limits.stet, telling an apprentice from a person, and counting a person's workshops, which are only tested.
- They start from an empty server, and cover every change from there. Data that another release saved is checked at the start, as below.
- They end at the server's answer. Of the page's code, only what's in share/ is proved.
- Each route of the game has its own proof of secrecy in src/secrecy.stet. A test fails until a new route has one, though it only goes by the proof's name. The proofs leave out the account routes, and how long an answer takes. What people and apprentices give away by their moves is part of the game.

## What's checked as it runs
- That only staff can set someone else's name, at every change. This isn't proved.
- That the server only takes a person's turn on a bar that they've bowed out of, at each turn that it takes. It's proved that the turn is then just their quench, and changes no other bar.
- That the rows which a new release finds agree with one another, as src/consistency.stet and src/contest_consistency.stet say. If they don't, it won't start, and its log names the rule.

## What's only tested
- Everything that the page shows, and looking up people's names.
- That a hidden tab's title follows the turn within 10 seconds, in a simulated browser that never slows a page.
- That a name only gets a number when it needs one, and that every screen of a workshop uses the same labels.
- That no screen scrolls sideways, whatever the names on it, at several widths from 320 pixels in Chromium, with and without a touch screen, and that no name reverses the text around it.
- That on a phone each band's label is over its own notches and clear of the next, at 23 widths from 320 pixels.
- That on a phone the picked section stays clear of the pinned buttons, that no message covers either, that Bow out is far from them, and that a contest doesn't push the bar down during play.
- What a reply says of who has voted, of which contest a bar counted in, and of each contest in the list.
- That no other route reveals an order, or lets a stranger into a workshop. For orders, this is tested for rivals, the host, onlookers, admins and visitors, and for whether an order is the same as on the bar before.
- That each seat's order is drawn by itself, with one light color and one dark.
- That joining, leaving, removing and handing over are accepted when they should be, and that a code can be typed loosely.
- That a person can start only 1,000 bars in a day, contests' first bars included, and make only 50 calls a second.
- That the server takes each turn that comes due, and how well an apprentice plays.
- Races, lost replies, crashes and restarts.

## Stet's parts
The page uses the look, data_table, dialog, menus, toasts, avatar and icons. It leaves out shortcuts, since the sections are radio buttons that the arrow keys already move along; tabs, since the moves, the standings and a contest's table fit on one screen; and tooltips, since a phone has no hover.

## Putting it online
Anyone can create an account, unless share/joining.stet says otherwise. An admin is optional, and looks after accounts at /people. Admins can demote or disable each other, and none of them can see into a workshop.

Stet's pages are experimental, and `stet doc KNOWN.pages` lists their known bugs.

For a hosting service, run `stet release --verify --target x86_64-linux-gnu` and then `stet deploy docker`, which adds a Dockerfile and out/backup. Ship everything in out/, and give it these settings. `stet doc DEPLOY BACKUPS` has the rest.
- HOST=0.0.0.0 serves other machines, and PORT is 8080 by default. HOSTS lists the names that people call it by, separated by commas, such as notes.example.com or a router's nas.lan or nas.fritz.box. The server refuses any other, apart from an address or a local name such as localhost.
- STET_BEHIND_PROXY=https says that a proxy in front of it handles TLS. With no proxy, as on a local network, set it to `none`. Passwords and cookies then travel unencrypted.
- DATA is the folder that it saves in, which has to be on a disk that lasts. After the first start, set DATA_THERE=1, so that it won't start empty if that disk is missing. Back it up with `out/backup --from FOLDER --to NEW_FOLDER`, and never with cp.
- ADMIN_EMAIL and ADMIN_PASSWORD add an admin. Use an address that's yours, since its mail can reset the password. If no admin can sign in, a new address adds another.
- CALLS_PER_SECOND is how many calls one account may make each second, with bursts of five times that. It's 50 by default, which is what stops anyone from guessing invitation codes.
- SMTP is the mail relay's HOST:PORT, and SMTP_LOGIN is user:password@HOST if it needs a login. MAIL_FROM is the sender's address, and SITE_URL is where a mail's links lead.
