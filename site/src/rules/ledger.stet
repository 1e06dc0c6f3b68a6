// The paper's account as the page shows it, in tenths of a meter.
import ./paper { Paper }

pub data Ledger { printed: Int, wasted: Int, remaining: Int, supplied: Int }

// Rounding each amount by itself could leave the figures a tenth short of their total. So what
// remains takes up the rounding of the waste.
pub fn Ledger.of(paper: Paper) -> Ledger {
  claim result.printed + result.wasted + result.remaining == result.supplied
  claim result.printed >= 0 and result.wasted >= 0 and result.remaining >= 0
  claim result.printed * 100 == paper.printed()
  claim 0 <= paper.wasted() - result.wasted * 100 < 100
  claim -100 < paper.remaining() - result.remaining * 100 < 100
  claim 0 <= paper.supplied - result.supplied * 100 < 100

  (printed, wasted, supplied) = (paper.printed() / 100, paper.wasted() / 100, paper.supplied / 100)
  Ledger { printed, wasted, remaining: supplied - printed - wasted, supplied }
}
