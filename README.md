# From Straw to Blue

This is a game of nerve for two to six friends, who play it in their browsers. You share one steel bar, on which each of you owns two sections and secretly needs a particular color in each. Heating your own section warms your neighbors' too, and steel never cools, so you have to reach your colors and fix them before someone else overshoots them.

Friends gather in a *workshop*, where they play bar after bar. The server can play too, as an *apprentice*, so you can try the game alone.

## Run it and make a first move
You need Stet, and Node 22.15 or later. Start the server from this folder.

    stet run

It needs no settings, and saves everything in the folder data/. Wait until it prints `ready 8080`.

1. Open http://127.0.0.1:8080, and press **Create an account**.
2. Enter the email address `ann@example.com`, the name `Ann` and the password `straw-to-blue`, and press **Join**.
3. No mail is sent until you set that up, so look in the terminal for "Your code to join". The code is on the next line, and looks like `tzvk-7wyk-p4gq`. Enter it, and press **Join** again.
4. Enter `The Shed` as the workshop name, and press **Open workshop**. You're its *host*.
5. Press **Add an apprentice**, which brings in Cinder, and then **Start bar 1**.
6. The page says "Your turn". Sections 1 and 3 are yours, and each shows the color that you want there. Click section 1, and press **Torch section 1**.

Section 1 is now straw, with a heat of 3, and Cinder's section 2 has a heat of 1. Cinder moves a moment later, and then it's your turn again. When one of your sections has the color that you want, click it and press **Quench**.

## How a bar is played
A section's color follows its heat. You always want one light color, straw or brown, and one dark, purple or blue, in either order. Nobody wants gray.

| Bare | Straw | Brown | Purple | Blue | Gray |
|-|-|-|-|-|-|
| 0–2 | 3–5 | 6–8 | 9–11 | 12–14 | 15 or more |

On your turn, you either *torch* any section, which adds three heat there and one on each side, or *quench* one of your own, which then ignores all heat. You take turns until both of yours are quenched or gray. The bar is finished when everyone's are, or after 10 rounds. Each section that then has its owner's color scores a point, whether or not it was quenched, and everyone sees what the others wanted.

An apprentice plays by the same rules, and knows only its own colors.

## Playing with friends
Press **Copy link** in your workshop, and send the link to your friends. They can reach it once you've [put it online](#putting-it-online). The workshop keeps standings, which go by points, and a replay of every bar. Its tab says "Your turn" in its title when you have the torch.

- Once someone has held the torch for 90 seconds, anyone else in the workshop may *skip* their turn. The host may *scrap* the bar then, unless it's the host who is slow, and nobody scores on it.
- A player who has to go can *bow out* of a bar. The game then quenches their remaining sections, one on each of their turns. They still score, and are dealt into the next bar.
- For a fresh start and a finish, the host can start a *contest* of 3, 5 or 7 bars. The most points wins it, and ties are broken by *nerve*. Each match earns its heat above the bottom of its band, which is 0, 1 or 2 nerve. Those who are equal on both share a place, and everyone in first place wins, unless they have no points.

The **Rules** page in the game tells players more, and NOTES.md has the remaining rules.

## Limits that a player can meet
- A workshop holds six players, apprentices included, and a bar needs at least two. After 2,000 bars, its friends need a new workshop.
- Each account can be in 100 workshops, and start 1,000 bars a day. The day's count includes a contest's first bar and starts that were refused, and a restart of the server clears it.
- A hidden tab's title follows the turn within 10 seconds, so long as the browser keeps the page running. Browsers may slow a hidden page to once a minute, or stop it, as phones usually do. The title is then late, or waits until you come back.
- The 90 seconds run on while the server is down, so a turn can be skipped as soon as it's back.
- If a host stops playing, only someone who was on the latest bar can take over, after 7 days. A workshop whose latest bar had no other person on it can't replace its host.
- The rule on scrapping doesn't try to catch a host with a second account, who can stall with that account and then scrap the bar.
- Namesakes in a workshop are told apart by a number, as in "Bo" and "Bo (2)". Only letters of any script, their accents and marks, and digits make names differ. Case, spaces, punctuation, symbols and the characters that Unicode calls invisible don't, so "Jo Ann" and "joann!" are namesakes, and "Zoe" and "Zoë" aren't. Look-alike letters aren't caught, so a Bo with a Cyrillic "о" gets no number.

## What's proved
Stet proves these rules for every input, whatever anyone sends and whatever turn the server takes. The last part of this section says where the proofs stop. An *order* is the pair of colors that a player secretly wants.

### Bars and workshops
- Heat never decreases, a quenched section never changes, and only its owner quenches a section. A quench for someone who has bowed out counts as theirs.
- A bar changes in just four ways: the player with the torch makes one move, their turn is skipped after 90 seconds, a player bows out, or the host scraps it. Once it has ended it doesn't change, and it's only deleted with its workshop.
- If the host has a human rival on a bar, it's only scrapped once someone other than the host has held the torch for 90 seconds. The host here is whoever has the job at the moment of the scrap.
- Nobody bows out anyone but themselves, or takes it back, and bowing out changes nothing else on the bar. From then on their turn there is never skipped, and their only move is to quench their leftmost section that's neither quenched nor gray.
- Only the host starts a bar, and only when the one before it has ended. It starts bare, on its first turn, with nobody bowed out. Each member gets one seat, and so two sections.
- Whoever went first on one bar goes last on the next. If they've left, the first turn goes to whoever was next in line.
- Every seat is dealt an order, which belongs to its player and never changes.
- A player stays in the workshop while their bar is in play, and only the latest bar can be in play.
- Replaying a bar's moves, as the page does to draw it, gives the steel that's saved.
- Apart from the host, nobody changes a workshop except by joining, leaving or taking it over themselves. Not even the host can put another person in it, or delete it while another person is there. Nobody is in it twice, and its bars go when it does.
- The host changes only by handing over, by leaving, or by a takeover. Only a member who was dealt into the latest bar takes over, and only once it has gone 7 days without its start, a move or a skip. A takeover moves nothing but the host's job.
- Nobody opens or joins a workshop once they're in 100, and no workshop gets more than 2,000 bars.

### Contests
- Only the host starts a contest, of 3, 5 or 7 bars, together with its first bar. No other can be open, and the workshop must have room for its bars.
- Its entrants and its length never change.
- It counts each bar that finishes while it's open, once, and no other. It's decided just when it has them all.
- It's called off only between bars, when every voter has voted or a scrap has left it without room. It never stays open once either is so. The voters are the entrants who are people and are still members.
- Nobody casts or takes back another's vote, and only a voter votes, between bars. Starting a bar clears the votes, and a voter who goes loses theirs.
- While it's open, an entrant is only removed if the latest bar shows that they walked away: their last turn was skipped, they bowed out, or it was scrapped on their turn.
- Once it has ended it never changes, and it's only deleted with its workshop. Its scores and winners come only from its bars and their orders, so they don't change either.

### Moves, scores and names
- A torch adds three heat, and one on each side, except to quenched steel.
- The player with the torch may torch any section, or quench one of their own that isn't quenched yet. After 90 seconds, anyone else may skip them. No other move is allowed, and none of these is if that player has bowed out.
- Each move is logged once, and starts the 90 seconds again. The torch then goes to the very next player with a section that's neither quenched nor gray. A bar finishes just when nobody has a turn left in its ten rounds.
- The server is only due to take a person's turn if they've bowed out of that bar, and then it always is, within two seconds.
- Each new bar records the order in which its players had joined, and that record never changes.
- Turns go round in the order that the members joined, and joining and leaving keep the others in that order.
- Each heat has the color of its posted band. A player scores one point for each of their two sections that has the color wanted there. Each match earns its heat above the bottom of its band as nerve, and a miss earns none.
- Everyone who is given a label in a workshop, such as "Bo (2)", gets a different one, and nobody's is "You".

### The server's answers
- The server accepts a move, bowing out, a scrap, a vote, a takeover, or the start of a bar or a contest, just when the rules allow it, unless the account is over its limit on calls or starts. The move that's played is the one that was sent.
- Each person on a bar in play who has a section that's neither quenched nor gray can bow out of it, once. That changes no other bar, and every torch and quench that they then send there is refused.
- It says that you can scrap a bar now, or take over from the host, just when the rules let you.
- Someone who is removed is out. An apprentice is never handed the host's job.
- The invitation code is drawn afresh when a person is removed, and whenever the host asks. Nobody else can ask, and asking changes nothing else about any workshop or bar.
- Only its members can fetch a workshop's details, bars, contests and standings, and your list has just your own workshops. Joining takes that workshop's code. Anyone who has the code can also see the workshop's name, host and members without joining.
- A member is sent the bar as it's saved, with who has bowed out, and with each wanted color that they may see on the right section.
- The standings list everyone who has finished a bar, once each, with the totals from just their own seats on finished bars, and the number of contests that they've won. The highest comes first, and equal points share a place.
- A contest's table lists each entrant once and nobody else, with the points and nerve from just their own seats on its finished bars. It goes by points and then nerve, and those equal on both share a place.
- Once a contest is decided, its winners are just the entrants in first place, if they have a point. A workshop's list of contests leaves none out.

### Secrets
- Until a bar is finished, someone else's order makes no difference to anything that the game sends you, even a refusal. Nor does it affect what your own actions do to any workshop, bar, contest or name. That holds for rivals and the host too.
- An apprentice makes the same move whatever the other players want. The quench for someone who has bowed out is the same whatever anyone wants, themselves included.
- Orders are saved sealed. Only two functions can open one, and they open only your own or those of a finished bar. Nor can code outside src/state.stet work one out by comparing it with a sealed guess.

### Where the proofs stop
- They take Stet's store and sign-in on trust, and say nothing of a call that panics.
- They share a few things with the code, so a mistake in one would go unnoticed by them. Those are the numbers in share/limits.stet, telling an apprentice from a person, and counting a person's workshops.
- They start from an empty server, and cover every change from there. Data that another release saved is checked at the start, as below.
- They end at the server's answer. Of the page's code, only what's in share/ is proved.
- The proofs of secrecy cover each route of the game, but leave out the account routes, and how long an answer takes. What people and apprentices give away by their moves is part of the game.

## What's checked as it runs
- Every change is checked for whether someone other than staff has set another person's name.
- Whenever the server takes a person's turn, it checks that they've bowed out of that bar. It's proved that the turn is then just their quench, and changes no other bar.
- A new release checks that the rows which it finds agree with one another, as src/consistency.stet and src/contest_consistency.stet say. If they don't, it won't start, and its log names the rule.

## What's only tested
Tests try these on chosen or generated examples, and nothing proves them.

### Play and contests
- Each seat's order is drawn by itself, with one light color and one dark.
- The server takes each turn that comes due, and does so on time. An apprentice plays sensibly.
- A scrap keeps the record of whose turn it was, and starts the 7 days to a takeover again.
- A contest's entrants are just the members at its start.
- A reply says rightly who has voted, which contest a bar counted in, and how each contest in the list stands.
- The game comes through races, lost replies, crashes and restarts.

### Workshops, limits and secrets
- Joining, leaving, removing and handing over are accepted when they should be.
- A new invitation code differs from the old one, and a code can be typed loosely.
- A person can start only 1,000 bars in a day, and make only 50 calls a second.
- The things that the proofs share with the code, listed above, are right.
- Each route of the game has a proof of secrecy, though that test only goes by the proof's name.
- No other route reveals an order, or lets a stranger into a workshop. For orders, this is tested for rivals, the host, onlookers, admins and visitors, and for whether an order is the same as on the bar before.

### Names
- Each person's name is looked up rightly, and everyone who needs a label is found.
- A name gets a number only when it needs one, going by the characters that count.
- Labels follow the joining order that a bar records, so starting a bar changes nobody's.
- Every screen of a workshop uses the same labels, and no name reverses the text around it.

### The page
- Everything that the page shows is only tested, including its countdown to a scrap.
- A hidden tab's title follows the turn within 10 seconds, in a simulated browser that never slows a page.
- No screen scrolls sideways, whatever the names on it, at five widths from 320 pixels in Chromium, with and without a touch screen.
- On a phone, each band's label is over its own notches and clear of the next, at 23 widths from 320 pixels.
- On a phone, the picked section stays clear of the pinned buttons, and no message covers either. Bow out is far from those buttons, and a contest doesn't push the bar down during play.

## Working on the code
These check the proofs and run the tests. Each takes a few minutes the first time, and the tests of the layout need Chromium.

    stet prove --thorough
    stet test

Start reading at share/steel.stet for the heat, src/bar.stet for the turns, src/contest.stet for contests, src/state.stet for what's saved, src/consistency.stet for how the rows agree, src/labels.stet for what people are called, and src/access.stet for who may see what. The page is in site/src/, and its layout on a phone is in site/phone.css. AGENTS.md says what a change has to keep true.

Of Stet's parts, the page uses the look, data_table, dialog, menus, toasts, avatar and icons. It leaves out shortcuts, since the sections are radio buttons that the arrow keys already move along; tabs, since the moves, the standings and a contest's table fit on one screen; and tooltips, since a phone has no hover.

## Putting it online
Anyone can create an account, unless share/joining.stet says otherwise. An admin is optional, and looks after accounts at /people. Admins can demote or disable each other, and none of them can see into a workshop.

For a hosting service, run `stet release --verify --target x86_64-linux-gnu` and then `stet deploy docker`, which adds a Dockerfile and out/backup. Stet's pages and that command are both experimental. Ship everything in out/, and give it these settings.
- HOST=0.0.0.0 serves other machines, and PORT is 8080 by default. HOSTS lists the names that people call it by, separated by commas, such as notes.example.com or a router's nas.lan or nas.fritz.box. The server refuses any other, apart from an address or a local name such as localhost.
- STET_BEHIND_PROXY=https says that a proxy in front of it handles TLS. With no proxy, as on a local network, set it to `none`. Passwords and cookies then travel unencrypted.
- DATA is the folder that it saves in, which has to be on a disk that lasts. After the first start, set DATA_THERE=1, so that it won't start empty if that disk is missing. Back it up with `out/backup --from FOLDER --to NEW_FOLDER`, and never with cp. Do that before each new release too, since an older one may refuse what a newer one has saved.
- ADMIN_EMAIL and ADMIN_PASSWORD add an admin. Use an address that's yours, since its mail can reset the password. If no admin can sign in, a new address adds another.
- CALLS_PER_SECOND is how many calls one account may make each second, with bursts of five times that. It's 50 by default, which is what stops anyone from guessing invitation codes.
- SMTP is the mail relay's HOST:PORT, and SMTP_LOGIN is user:password@HOST if it needs a login. MAIL_FROM is the sender's address, and SITE_URL is where a mail's links lead.
