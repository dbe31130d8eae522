// Puts a pause's outcome into words.
import printf
import unicode
import ./plan { Decision }
import ./replay { Outcome, Sweep }

// `line` is none for the pause at the end of a workload.
pub fn summary(outcome: Outcome, line: Int?) -> Text {
  place = if line is some(number) { "line {number}" } else { "the end" }
  objects = amount(outcome.objects_before, "object")
  traced_here = outcome.decisions.count(decision => decision.method is :trace_here)
  sent_back = outcome.decisions.size - traced_here
  traffic = outcome.traffic
  links = amount(outcome.links_sent, "link")
  messages = amount(traffic.messages, "message")
  remote_pages = amount(outcome.remote_pages, "page")
  sent = traffic.bytes() + (outcome.sweep?.bytes_sent else 0)
  senders = if outcome.sweep is none { "marking" } else { "marking and sweeping" }
  (sweep_line, sweep_part) = if outcome.sweep is some(sweep) {
    sweep_lines(sweep)
  } else {
    ("", "")
  }

  """
    pause {outcome.pause_number}, at {place}
      survivors         {outcome.survivors.with_commas()} of {objects}
      modified pages    {traced_here.with_commas()} traced here, {sent_back.with_commas()} sent back
      marking           {links} in {messages}, over {amount(outcome.rounds, "round")}{sweep_line}
      traffic           {amount(sent, "byte")}
        links           {(traffic.body_bytes - outcome.briefing_bytes).with_commas()}
        modified pages  {outcome.briefing_bytes.with_commas()}
        overhead        {traffic.overhead_bytes.with_commas()}{sweep_part}
      fetch everything  {amount(outcome.fetch_bytes, "byte")}, for {remote_pages}
      comparison        {comparison(senders, sent, outcome.fetch_bytes)}

    """
}

// Returns the sweep's own line, and its part of the traffic. Each begins with a line break.
fn sweep_lines(sweep: Sweep) -> (Text, Text) {
  freed = amount(sweep.pages_freed, "page")
  in_use = "{sweep.pages_in_use.with_commas()} of {sweep.heap_pages.with_commas()}"
  alive = amount(sweep.bytes_alive, "byte")
  (
    "\n  sweep             {freed} freed, {in_use} in use, {alive} alive",
    "\n    sweep           {sweep.bytes_sent.with_commas()}",
  )
}

fn amount(count: Int, noun: Str) -> Text {
  "{count.with_commas()} {noun}{if count == 1 { "" } else { "s" }}"
}

fn comparison(senders: Str, sent: Int, fetched: Int) -> Text {
  if fetched == 0 { return "there was nothing to fetch" }
  "{senders} sent {(100.0 * F64(sent) / F64(fetched)).to_fixed(2)}% as much"
}

pub fn decisions(all: [Decision]) -> Text {
  var rows: List<List<Text>> = [["page", "bytes to trace here", "bytes to send back", "method"]]
  for decision in all {
    rows.push([
      "{decision.page}",
      decision.estimate.trace_here.with_commas(),
      decision.estimate.send_back.with_commas(),
      decision.method.label,
    ])
  }

  columns = unicode.format_table(rows, [:right, :right, :right])
  columns.lines().map(row => "  {row}\n").join("")
}

pub fn survivor(name: Str, page: Size?) -> Text {
  place = if page is some(number) { " on page {number}" } else { "" }
  "  survivor {printf.replace_control_chars(name)}{place}\n"
}
