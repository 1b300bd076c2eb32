// Works out how deep in the hierarchy each node is.

import ./blocks { Block }

// Returns for each node the highest score of any block that has it.
pub fn highest<Node: Key + Copy + Owned>(blocks: [Block<Node>], scores: [Size]) -> Map<Node, Size> {
  require scores.size == blocks.size
  claim are_highest(result, blocks, scores)

  var best = Map<Node, Size>()
  for at, block in blocks {
    for node in block.members {
      edit score = best.get_or_insert(node, scores[at])
      score = max(score, scores[at])
    }
  }

  best
}

pub spec fn are_highest<Node: Key + Copy>(
  best: Map<Node, Size>,
  blocks: [Block<Node>],
  scores: [Size],
) -> Bool {
  scores.size == blocks.size
    and (every at, block in blocks {
      every node in block.members { best.get(node) is some(score) and score >= scores[at] }
    })
    and every node, score in best {
      any at, block in blocks { block.members.has(node) and scores[at] == score }
    }
}
