// The repair that the committee is considering.
import ../committee
import ../rules/advice { Advice, advice_for }
import ../rules/queue { Entry }
import ./drawn_year

// The number of a repair that has been taken out of turn.
var picked: Int? = none

// It's none once the queue is empty.
pub live entry: Entry? =
  committee.entries.first_where(it => it.defect.number == @picked) else committee.open.first()

pub live suggestion: Advice? =
  @entry.map(it => advice_for(committee.defects, committee.plan, it.defect))

pub fn pick(number: Int) {
  @picked = number
  if @entry?.status is some(:scheduled(year) | :returned(year)) { drawn_year.choose(year) }
}

pub fn take_first_in_queue() { @picked = none }
