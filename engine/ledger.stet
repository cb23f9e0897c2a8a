// Collects the parts of the checkpoint that's under way, and holds back their output until it's
// complete. The last complete one outlives a crash, and is what the nodes go back to.

import ./positive { Positive }

// What one node hands in for a checkpoint. The output is frozen, so handing it in copies nothing.
pub data Report<Part: Owned, Output: Copy + Owned> { part: Part, output: Frozen<List<Output>> }

pub type Ledger<Part: Copy + Owned, Output: Copy + Owned> {
  // The number of the last complete checkpoint, and each node's part of it.
  pub readonly last_id: Size = 0,
  pub readonly restorable: List<Part>? = none,
  // Each node's report for the checkpoint after that.
  pub readonly reports: List<Report<Part, Output>?>,
}
  claim @reports.size >= 1
  // What can be restored has a part for every node.
  claim if @restorable is some(parts) { parts.size == @reports.size }

pub fn Ledger.new(node_count: Positive) -> Ledger<Part, Output> {
  claim result.restorable is none and result.has_no_reports()

  Ledger { reports: List.filled(node_count, none) }
}

// Returns a ledger whose last complete checkpoint is one from an earlier run.
pub fn Ledger.resumed(last_id: Size, take parts: List<Part>) -> Ledger<Part, Output> {
  require not parts.is_empty()
  claim result.last_id == last_id and identical(result.restorable, some(old parts))
  claim result.has_no_reports()

  Ledger { last_id, reports: List.filled(parts.size, none), restorable: parts }
}

pub spec fn Ledger.has_no_reports(self) -> Bool {
  every report in @reports { report is none }
}

pub fn Ledger.record(edit self, node: Size, take report: Report<Part, Output>) {
  require node < @reports.size and @reports[node] is none
  claim @reports.size == old @reports.size
  claim every at in 0..@reports.size {
    identical(@reports[at], if at == node { some(old report) } else { (old @reports)[at] })
  }

  claim identical(@restorable, old @restorable) and @last_id == old @last_id

  @reports[node] = report
}

// If every node has reported, makes their parts the checkpoint to restore, and returns the output
// to release.
pub fn Ledger.complete(edit self) -> List<Output>? {
  claim (result is not none) == every report in old @reports { report is not none }
  claim if result is none { identical(self, old self) }

  // The output is handed over whole, and none is left to be released again.
  claim if result is some(output) {
    identical(output, output_of(old @reports))
      and @has_no_reports()
      and @last_id == old @last_id + 1
  }

  claim if result is not none {
    @restorable is some(parts) and parts.size == old @reports.size and every node, part in parts {
      (old @reports)[node] is some(report) and identical(part, report.part)
    }
  }

  if @reports.any(report => report is none) { return none }

  var parts = List<Part>(), output = List<Output>()
  for node, entry in @reports {
    invariant parts.size == node and identical(output, output_of(@reports[..node]))

    report = entry else panic("every node has reported")
    parts.push(copy report.part)
    output.extend(report.output.value)
  }

  @restorable = parts
  @last_id += 1
  @reports = List.filled(@reports.size, none)
  output
}

// Forgets the checkpoint that's under way, with its output.
pub fn Ledger.abandon(edit self) {
  claim @has_no_reports() and @reports.size == old @reports.size
  claim identical(@restorable, old @restorable) and @last_id == old @last_id

  @reports = List.filled(@reports.size, none)
}

pub spec fn output_of<Part: Owned, Output: Copy + Owned>(
  reports: [Report<Part, Output>?],
) -> [Output] {
  if reports.is_empty() { return [] }
  earlier = output_of(reports[..reports.size - 1])
  if reports[reports.size - 1] is some(report) { earlier + report.output.value } else { earlier }
}
