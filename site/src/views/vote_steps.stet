import ../rules/marzullo { votes_for }
import ../rules/span { Span }

pub data VoteStep { span: Span, votes: Int }

// The staircase that Marzullo's sweep climbs, with a step from each reply's edge to the next.
pub fn vote_steps(replies: [Span]) -> List<VoteStep> {
  edges = (replies.map(reply => reply.earliest) + replies.map(reply => reply.latest + 1)).sorted()
  var steps = List<VoteStep>()
  for i in 1..edges.size {
    votes = votes_for(replies, edges[i - 1])
    if votes > 0 and edges[i - 1] < edges[i] {
      steps.push(VoteStep { span: Span(edges[i - 1], edges[i]), votes })
    }
  }

  steps
}

expect vote_steps([]).is_empty()

expect vote_steps([Span(0, 5), Span(5, 9), Span(20, 29)])
    .map(step => (step.span.earliest, step.votes))
  == [(0, 1), (5, 2), (6, 1), (20, 1)]
