// How to play. A visitor reads this beside the sign-in form, and a player on a screen of its own.
import icons { Icon }
import ../../share/colors { Color }
import ../../share/limits {
  fewest_players, most_bars, most_daily_starts, most_players, most_workshops, patience, rounds,
  takeover_days,
}
import ./layout { Shell }
import ./sign_in { SignInForm }

view RulesScreen() at "/rules" in Shell {
  <title>"How to play"</title>
  <main class="flow">
    <h1>"How to play"</h1>
    <Rules/>
    <BowingOut/>
    <Contests/>
    <section>
      <h2>"Finer points"</h2>
      <ul>
        <li>"You always want one light color, straw or brown, and one dark, purple or blue."</li>
        <li>
          "Torching a quenched section still warms each side, which is a way to add just one."
        </li>
        <li>"Past blue the steel turns gray, which nobody wants."</li>
        <li>"A section doesn't have to be quenched to score, if it lasts until the end."</li>
        <li>"Turns go along the bar, and a different toolmaker goes first on each bar."</li>
        <li>
          "If someone holds the torch for {patience.ms() / 1000} seconds, the others may skip their turn."
        </li>
        <li>
          "The host may scrap a bar only while someone else has held the torch that long, or if everyone else on it is an apprentice. Nobody scores on a scrapped bar."
        </li>
        <li>"Nobody leaves a workshop while they're on a bar that's in play."</li>
        <li>
          "Once the latest bar has gone {takeover_days} days without a change, any member who was dealt into it may take over as host. The old host stays, and can take the job back in the same way."
        </li>
        <li>
          "The host can change the invitation code at any time, and the old one stops working."
        </li>
        <li>"Toolmakers who share a name are told apart by a number, as in Bo and Bo (2)."</li>
        <li>"An apprentice is played by the computer. It doesn't know what you want either."</li>
        <li>
          "You can be in {most_workshops} workshops and start {most_daily_starts.with_commas()} bars a day, and a workshop holds {most_bars.with_commas()}."
        </li>
      </ul>
    </section>
  </main>
}

view BowingOut() {
  <section>
    <h2>"Bowing out"</h2>
    <ul>
      <li>
        "If you have to go, press Bow out at the top of the screen, whoever has the torch. It's there while you have a section that's neither quenched nor gray, and it can't be taken back."
      </li>
      <li>
        "You make no more moves on that bar, and can close the page. On each of your turns the game quenches one of those sections for you, the left one first, whatever its color. Until then it can still be heated, and if it turns gray it's left alone."
      </li>
      <li>
        "You score points and nerve as usual, and are dealt into the next bar. But everyone sees that you bowed out, and it counts as walking away, so once the bar has ended the host may remove you, even from an open contest."
      </li>
    </ul>
  </section>
}

view Contests() {
  <section>
    <h2>"Contests and nerve"</h2>
    <ul>
      <li>
        "Between bars, the host can start a contest of 3, 5 or 7 bars. Everyone in the workshop is an entrant, and starts from nothing. Anyone who joins later is a guest, who plays but has no place in it."
      </li>
      <li>
        "Each finished bar counts, and a scrapped one doesn't. The contest is decided as soon as its last bar finishes."
      </li>
      <li>
        "The most points wins, and nerve breaks a tie. Each exact match earns its heat above the bottom of its band: straw at 3, 4 or 5 earns 0, 1 or 2 nerve. A miss earns none."
      </li>
      <li>
        "Entrants who are equal on both share a place. Everyone in first place wins, unless they have no points."
      </li>
      <li>
        "An entrant who leaves or is removed keeps their score, can still win, and scores again if they return. During a contest the host may only remove one who walked away from the latest bar: their last turn on it was skipped, they held the torch when it was scrapped, or they bowed out of it."
      </li>
      <li>
        "Between bars, entrants can vote to call it off. It ends with no winner once all who are still in the workshop have voted, apart from apprentices. Starting a bar clears the votes, and leaving clears your own."
      </li>
      <li>
        "It's also called off if a scrap leaves the workshop without room for the bars that it needs. Either way, its bars stay in the standings."
      </li>
    </ul>
  </section>
}

pub view Welcome(is_invited: Bool) {
  <main class="flow">
    <div class="welcome">
      <hgroup>
        <h1>"From Straw to Blue"</h1>
        <p>
          "A game of nerve for {fewest_players} to {most_players} toolmakers and one steel bar. Heating your own section warms your neighbors', and a color once reached can't be taken back."
        </p>
        if is_invited {
          <p class="alert">
            "A friend has invited you. Sign in or create an account to join them."
          </p>
        }
      </hgroup>
      <SignInForm/>
    </div>
    <Rules/>
  </main>
}

view Rules() {
  <ol class="posted" aria-label="The colors, by heat">
    for color in Color.all {
      <li class="temper-{color.name}"><b>{color.label}</b>" {color.band()}"</li>
    }
  </ol>
  <div class="rules">
    <article>
      <h2><Icon name={icons.eye_off}/>"Keep a secret"</h2>
      <p>
        "You own two sections of the bar, and need a particular color in each. Nobody else knows which until the bar is finished."
      </p>
    </article>
    <article>
      <h2><Icon name={icons.flame}/>"Torch…"</h2>
      <p>
        "On your turn, torch any section, whoever owns it. It gains three heat, and each side gains one. Heat never goes down."
      </p>
    </article>
    <article>
      <h2><Icon name={icons.droplet}/>"…or quench"</h2>
      <p>
        "Or spend the turn quenching one of your own, which then ignores all heat. But first it has to survive everyone else's turn."
      </p>
    </article>
    <article>
      <h2><Icon name={icons.trophy}/>"Match exactly"</h2>
      <p>
        "You play until both of yours are quenched or gray. When everyone's are, or after {rounds} rounds, each exact match scores a point."
      </p>
    </article>
  </div>
}
