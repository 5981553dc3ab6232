// Charts of how far ahead the scribe is.
import ../rules/diary { Diary }
import ../rules/history { History }
import ../rules/revision { Revision }
import ../rules/verdict { Slip }

const width = 320
const height = 104
const inset = 8

// The chart always has room for at least this lead, so that a small one looks small.
const least_reach = 6

// The chart is `steps` lines or turns across, and has room for a lead of `reach` for either side.
data Scale { steps: Int, reach: Int }

fn Scale.new(steps: Int, leads: [Int]) -> Scale {
  Scale { steps, reach: max(least_reach, leads.map(lead => lead.abs()).max() else 0) }
}

fn Scale.x(self, step: Int) -> Int { inset + step * (width - 2 * inset) / @steps }
fn Scale.y(self, lead: Int) -> Int { height / 2 - lead * (height / 2 - inset) / @reach }
fn Scale.point(self, leads: [Int], step: Int) -> Text { "{@x(step)},{@y(leads[step])}" }

fn Scale.points(self, leads: [Int]) -> Text {
  List.filled_by(leads.size, step => @point(leads, step)).join(" ")
}

view Chart(label: Str, cursor: Int, children: view()) {
  <svg class="chart" viewBox="0 0 {width} {height}" role="img" aria-label={label}>
    <rect class="scribe" width={width} height={height / 2}/>
    <rect class="goose" y={height / 2} width={width} height={height / 2}/>
    <text class="scribe" x="5" y="14">"you ahead"</text>
    <text class="goose" x="5" y={height - 6}>"goose ahead"</text>
    <path class="cursor" d="M{cursor} 0 V{height}"/>
    children()
  </svg>
}

fn leads(history: History) -> List<Int> {
  List.filled_by(history.size() + 1, count => history.board_after(count).lead(:scribe))
}

// The lead after each line, in both histories.
pub view LeadChart(revision: Revision, count: Size) {
  live old_leads = leads(revision.before)
  live new_leads = leads(revision.after)
  live scale = Scale(revision.after.size(), @old_leads + @new_leads)

  <Chart label="Your lead after each line, in both histories" cursor={@scale.x(count)}>
    <polyline class="old" points={@scale.points(@old_leads)}/>
    <polyline class="new" points={@scale.points(@new_leads)}/>
    <circle class="old" cx={@scale.x(count)} cy={@scale.y(@old_leads[count])} r="3.5"/>
    <circle class="new" cx={@scale.x(count)} cy={@scale.y(@new_leads[count])} r="3.5"/>
  </Chart>
}

// The lead after each turn, as it stood then.
pub view TurnChart(diary: Diary, slips: List<Slip>, count: Size) {
  live turn_leads = diary.leads()
  live scale = Scale(diary.turns.size, @turn_leads)

  <Chart
    label="Your lead after each turn, with revisions and slips marked"
    cursor={@scale.x(count)}
  >
    <polyline class="turns" points={@scale.points(@turn_leads)}/>
    for slip in slips key slip.at {
      <g class="slip-mark" transform="translate({@scale.point(@turn_leads, slip.at + 1)})">
        <title>"Turn {slip.at + 1}: a slip"</title>
        <Ring/>
      </g>
    }
    for at, turn in diary.turns key at {
      if turn is :write(_) { continue }
      <g class="revision-mark" transform="translate({@scale.point(@turn_leads, at + 1)})">
        <title>"Turn {at + 1}: a revision"</title>
        <Diamond/>
      </g>
    }
  </Chart>
  <div class="legend">
    <span><svg viewBox="-8 -8 16 16" aria-hidden="true"><Diamond/></svg>"a revision"</span>
    <span><svg viewBox="-8 -8 16 16" aria-hidden="true"><Ring/></svg>"a slip"</span>
  </div>
}

// A revision that's also a slip has its diamond inside the ring.
view Diamond() { <path class="diamond" d="M0 -4 L4 0 L0 4 L-4 0Z"/> }
view Ring() { <circle class="ring" r="6"/> }
