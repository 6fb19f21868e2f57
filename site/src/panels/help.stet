// What the figures mean, and the keyboard shortcuts.
import widgets/dialog
import widgets/shortcuts
import ../state/commands

table Term   | word: Str      | meaning: Str {
  arrival    | "Arrival time" | "How long a team’s fastest route takes, if nobody gets in its way."
  meeting    | "Meeting ◆"    | "Where the teams run into each other. The earliest is first contact."
  head_start | "Head start"   | "How much sooner one team reaches an objective than the other."
  approaches | "Approaches"   | "The most routes that share no corridor. They may share a room."
  chokepoint | "Chokepoint"   | "A room whose removal would cut a team off from an objective."
  round_trip | "Round trip"   | "Out to an objective by the fastest route, and home the same way. A team that went down a drop takes its fastest way home, if it has one. Of routes out that tie, it takes the one with the quickest trip."
  drop       | "Drop"         | "It goes one way only, in the direction of its arrows."
  ladder     | "Ladder"       | "It has a time up and a time down, and narrows toward its top."
  sightline  | "Sightline"    | "The arc with an eye. Its two rooms see each other, but nobody walks along it."
  sight      | "First sight"  | "When the teams can first see each other, along a sightline or at first contact."
  exposed    | "Exposed"      | "In a room that the other team can be watching by then. A team’s start and its objective don’t count."
  covered    | "Covered"      | "A route on which the team is exposed nowhere."
  tie        | "Violet"       | "Ground that both teams reach at the same moment."
}

pub view Help(on.close) {
  <dialog.Dialog class="help" aria-label="How it works" on.close={on.close()}>
    <header class="row">
      <h2>"How it works"</h2>
      <button class="end" on.click={on.close()}>"Close"</button>
    </header>
    <p>
      "Sketch your map as rooms joined by corridors, drops and ladders, and give each of those its "
      "travel time. Place both teams and some objectives, and the forecast follows every edit. "
      "Your maps are saved in this browser."
    </p>
    <p>
      "A sightline lights up once the teams can be at its two ends. Block one to see what smoke "
      "would do, as in the Harbor example."
    </p>
    <p>"The arrow keys move the room that has the focus, or pan if the map itself has it."</p>
    <div class="columns">
      <dl class="terms">
        for term in Term.all {
          <dt>{term.word}</dt>
          <dd>{term.meaning}</dd>
        }
      </dl>
      <shortcuts.Sheet commands={commands.all.filter(it => it.keys != "backspace")}/>
    </div>
  </dialog.Dialog>
}
