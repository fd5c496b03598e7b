// Decides where to place the blame, which is as deep as the evidence allows, and ranks the
// findings.
import ./history { History }
import ./ledger { Criteria, Finding }
import ./trend { MinGrowth }

// Returns the leaks, then the unclear findings and then the one-time ones, each largest first.
pub fn rank(history: History, min_growth: MinGrowth) -> List<Finding> {
  var books = copy history.ledger
  for node, account in history.accounts {
    _ = books.blame(account, :one_path(node), Criteria { min_growth, leaks_only: false })
  }

  books.findings.sorted_by(finding => (Int(finding.trend.shape.tier), -finding.trend.bytes))
}
