# From Straw to Blue

A game of nerve for two to six friends, along one steel bar. Each owns two sections, and secretly needs a particular color in each. On your turn you torch any section, which warms its neighbors too, or quench one of your own. Exact matches score.

Friends gather in a *workshop* by its invitation link, and play bar after bar, with standings and a replay of every bar. The host can fill a place with an *apprentice*, which the server plays, so you can try it alone. NOTES.md has all the rules.

    stet run    # then open http://127.0.0.1:8080 and create an account
    stet prove
    stet test

It needs Node 22.15 or later, and no settings. Until you set up mail, the code for joining is printed in the terminal.

Start reading at share/steel.stet for the heat, src/bar.stet for the turns, src/state.stet for what's saved, and src/access.stet for who may see it. The page is in site/src/.

## What's proved
Of every mutation, and every apprentice's move:
- Heat never decreases, a quenched section never changes, and only its owner quenches a section.
- A bar only changes by one move from the player who has the torch, by a skip after 90 seconds, or by the host's scrapping it. Once it has ended it doesn't change, and it's only deleted with its workshop.
- Only the host starts a bar, which starts bare, and only when the one before it has ended.
- An order of wanted colors belongs to the player in its seat, and never changes.
- Apart from the host, nobody changes a workshop except by joining or leaving it themselves.

Of the game's own functions:
- A torch adds three heat, and one on each side, except to quenched steel. Every move that the rules allow passes the check on moves, and no other does.
- Each heat has the color of its posted band, and an order scores one point for each section that's in its wanted band.
- Every move takes the bar nearer its end, and it doesn't finish before the last round while anyone can still change a color.

Of secrets:
- Until a bar is finished, someone else's order makes no difference to what the queries for a bar and for the standings send you. Only two functions can open an order, and each opens only your own, or those of a finished bar. What people and apprentices give away by their moves is part of the game.

## What's only tested
- Everything that the page shows, and adding up the standings.
- That strangers can't see into a workshop, that joining takes its code, and the rules for leaving.
- That no other route reveals an order. This is tested for onlookers, admins and visitors.
- Who sits where, and how well an apprentice plays.
- Races, out-of-date screens, lost replies, crashes and restarts.

## Stet's parts
The page uses the look, data_table, dialog, menus, toasts, avatar and icons. It leaves out shortcuts, since the sections are radio buttons that the arrow keys already move along; tabs, since the moves and the standings fit side by side; and tooltips, since a phone has no hover.

## Putting it online
Anyone can create an account, unless share/joining.stet says otherwise. An admin is optional, and looks after accounts at /people. Admins can demote or disable each other, and none of them can see into a workshop.

Stet's pages are experimental, and `stet doc KNOWN.pages` lists their known bugs.

For a hosting service, run `stet release --verify --target x86_64-linux-gnu` and then `stet deploy docker`, which adds a Dockerfile and out/backup. Ship everything in out/, and give it these settings. `stet doc DEPLOY BACKUPS` has the rest.
- HOST=0.0.0.0 serves other machines, and PORT is 8080 by default. HOSTS lists the names that people call it by, separated by commas, such as notes.example.com or a router's nas.lan or nas.fritz.box. The server refuses any other, apart from an address or a local name such as localhost.
- STET_BEHIND_PROXY=https says that a proxy in front of it handles TLS. With no proxy, as on a local network, set it to `none`. Passwords and cookies then travel unencrypted.
- DATA is the folder that it saves in, which has to be on a disk that lasts. After the first start, set DATA_THERE=1, so that it won't start empty if that disk is missing. Back it up with `out/backup --from FOLDER --to NEW_FOLDER`, and never with cp.
- ADMIN_EMAIL and ADMIN_PASSWORD add an admin. Use an address that's yours, since its mail can reset the password. If no admin can sign in, a new address adds another.
- SMTP is the mail relay's HOST:PORT, and SMTP_LOGIN is user:password@HOST if it needs a login. MAIL_FROM is the sender's address, and SITE_URL is where a mail's links lead.
