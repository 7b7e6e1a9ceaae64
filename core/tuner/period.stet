// The record of a period that has closed.

part of tuner

// What happened in a period that has closed.
pub data Period {
  // How many recalls were reported, and whether that was more than the limit.
  recalls: Int,
  broke_limit: Bool,
  // How many recalls each of the policy's cutoffs would have caused with the lowest floor, in the
  // same order.
  recalls_by_cutoff: List<Int>,
  // The same for each of the other floors, lowest first.
  higher_recalls: List<List<Int>> = [],
}

// `rows` has a row for each floor, with the recalls that each cutoff would have caused.
fn period_of(recalls: Int, broke_limit: Bool, rows: [List<Int>]) -> Period {
  proved require rows.size > 0

  (recalls_by_cutoff, higher_recalls) = by_floor.split(rows)
  Period { recalls, broke_limit, recalls_by_cutoff, higher_recalls }
}

// How many recalls each pair would have caused, in the order of a plan's alternatives.
pub fn Period.recalls_by_pair(self) -> List<Int> {
  spec width = @recalls_by_cutoff.size
  spec is_even = width > 0 and every row in @higher_recalls { row.size == width }
  claim if is_even { lists_floors(result, self, @higher_recalls.size + 1) }

  var recalls = copy @recalls_by_cutoff
  for row in @higher_recalls { recalls.extend(row) }

  recalls
}

// How many recalls the pair of the floor at this level and the cutoff at this position would have
// caused. It's not a method, since callers would get that along with Period.
pub fn recalls_of(period: Period, level: Int, position: Int) -> Int {
  proved require 0 <= level <= period.higher_recalls.size
  proved require 0 <= position < period.recalls_by_cutoff.size
  proved require level == 0 or position < period.higher_recalls[level - 1].size
  claim never panics

  by_floor.at_level(period.recalls_by_cutoff, period.higher_recalls, level)[position]
}

// Whether the period has a count for each pair.
pub spec fn Tuner.fits(self, period: Period) -> Bool {
  period.recalls_by_cutoff.size == @policy.cutoffs.size
    and period.higher_recalls.size == @policy.floors.size - 1
    and every row in period.higher_recalls { row.size == @policy.cutoffs.size }
}

// Whether these are the period's recalls for this many floors, one floor after another.
pub spec fn lists_floors(listed: [Int], period: Period, floor_count: Int) -> Bool {
  width = period.recalls_by_cutoff.size
  width > 0
    and period.higher_recalls.all(row => row.size == width)
    and floor_count <= period.higher_recalls.size + 1
    and listed.size == floor_count * width
    and every i, recalls in listed { recalls == recalls_of(period, i / width, i % width) }
}
