// Sorts reports into groups. Within a group, any sale fits any other trader's purchase. Reports of
// different groups fit only if they have the same figures and just one of them gives a name.
import ../report { Weighed }
import ../units { Amount, Milligrams }

// A report that names someone goes by its two traders, and any other by its figures.
type Description = traders(seller: Str, buyer: Str) | figures(Milligrams, Amount)

fn describe(report: Weighed) -> Description {
  other = report.counterparty else return :figures(report.weight, report.amount)
  match report.side {
    :sold => :traders(report.trader, other)
    :bought => :traders(other, report.trader)
  }
}

// The positions of the reports that have one description, in order.
pub data Group { is_named: Bool, sold: List<Size> = [], bought: List<Size> = [] }

// Groups the reports at the wanted positions, and returns the groups that have both sides.
pub fn of(reports: [Weighed], is_wanted: fn(Size) -> Bool) -> List<Group> {
  var groups = Map<Description, Group>()
  for at, report in reports {
    // A report that names its own author fits no other.
    if not is_wanted(at) or report.counterparty == report.trader { continue }
    is_named = report.counterparty is not none
    edit group = groups.get_or_insert(describe(report), Group { is_named })
    match report.side {
      :sold => group.sold.push(at)
      :bought => group.bought.push(at)
    }
  }

  groups.filter_map((_, group) => {
    if group.sold.is_empty() or group.bought.is_empty() { none } else { some(copy group) }
  })
}
