// What a letter on some topic can say. Her own letters and a teacher's drafts both follow a plan.
import ../grammar/pair { Pair }
import ../grammar/sentence { Sentence }
import ./patterns { Line }

// A letter has one sentence for each of its points, and any of a point's lines can make it.
pub data Plan {
  heading: Text,
  greeting: Text,
  points: List<List<Line>>,
  // More lines for each point, which only a letter to proofread uses.
  longer_lines: List<List<Line>>,
}

// For each point, the sentences that can make it in a letter to proofread.
pub fn Plan.sentences_to_proofread(self) -> List<List<Sentence>> {
  List.filled_by(
    @points.size,
    at => (@points[at] + @longer_lines[at]).flat_map(line => line.wordings),
  )
}

pub fn Plan.pairs(self) -> List<Pair> {
  @points.flat_map(lines => lines.filter_map(line => line.pair))
}
