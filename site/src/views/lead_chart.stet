// How far ahead the scribe is after each line, in both histories.
import ../rules/history { History }
import ../rules/revision { Revision }

const width = 320
const height = 104
const inset = 8

// The chart always has room for at least this lead, so that a small one looks small.
const least_reach = 6

fn leads(history: History) -> List<Int> {
  List.filled_by(history.size() + 1, count => history.board_after(count).lead(:scribe))
}

pub view LeadChart(revision: Revision, count: Size) {
  live old_leads = leads(revision.before)
  live new_leads = leads(revision.after)
  live reach = max(least_reach, (@old_leads + @new_leads).map(lead => lead.abs()).max() else 0)

  fn x(lines: Int) -> Int { inset + lines * (width - 2 * inset) / revision.after.size() }
  fn y(lead: Int) -> Int { height / 2 - lead * (height / 2 - inset) / @reach }

  fn points(leads: [Int]) -> Text {
    List.filled_by(leads.size, lines => "{x(lines)},{y(leads[lines])}").join(" ")
  }

  <svg
    class="chart"
    viewBox="0 0 {width} {height}"
    role="img"
    aria-label="Your lead after each line, in both histories"
  >
    <rect class="scribe" width={width} height={height / 2}/>
    <rect class="goose" y={height / 2} width={width} height={height / 2}/>
    <text class="scribe" x="5" y="14">"you ahead"</text>
    <text class="goose" x="5" y={height - 6}>"goose ahead"</text>
    <path class="cursor" d="M{x(count)} 0 V{height}"/>
    <polyline class="old" points={points(@old_leads)}/>
    <polyline class="new" points={points(@new_leads)}/>
    <circle class="old" cx={x(count)} cy={y(@old_leads[count])} r="3.5"/>
    <circle class="new" cx={x(count)} cy={y(@new_leads[count])} r="3.5"/>
  </svg>
}
