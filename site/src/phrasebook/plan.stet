// What a letter on some topic can say. Her own letters and a teacher's drafts both follow a plan.
import ../grammar/pair { Pair }
import ../grammar/sentence { Sentence }
import ./patterns { Line }

// A letter has one sentence for each of its points.
pub data Plan { heading: Text, greeting: Text, points: List<Point> }

// Any of a point's lines can make it. The longer ones need a second kind of comma, and only a draft
// uses them.
pub data Point { lines: List<Line>, longer_lines: List<Line> }

// For each point, the sentences that can make it in a draft.
pub fn Plan.sentences_to_proofread(self) -> List<List<Sentence>> {
  @points.map(point => (point.lines + point.longer_lines).flat_map(line => line.wordings))
}

pub fn Plan.pairs(self) -> List<Pair> {
  @points.flat_map(point => point.lines.filter_map(line => line.pair))
}
