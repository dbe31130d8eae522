// Puts a pause's outcome into words.
import printf
import unicode
import ./plan { Decision }
import ./replay { Outcome }

// `line` is none for the pause at the end of a workload.
pub fn summary(outcome: Outcome, line: Int?) -> Text {
  place = if line is some(number) { "line {number}" } else { "the end" }
  objects = amount(outcome.objects_before, "object")
  kept = outcome.decisions.count(decision => decision.method is :trace_here)
  sent_back = outcome.decisions.size - kept
  traffic = outcome.traffic
  links = amount(outcome.links_sent, "link")
  messages = amount(traffic.messages, "message")
  remote_pages = amount(outcome.remote_pages, "page")
  """
    pause {outcome.pause_number}, at {place}
      survivors         {outcome.survivors.with_commas()} of {objects}
      modified pages    {kept.with_commas()} traced here, {sent_back.with_commas()} sent back
      marking           {links} in {messages}, over {amount(outcome.rounds, "round")}
      traffic           {amount(traffic.bytes(), "byte")}
        links           {(traffic.body_bytes - outcome.briefing_bytes).with_commas()}
        modified pages  {outcome.briefing_bytes.with_commas()}
        overhead        {traffic.overhead_bytes.with_commas()}
      fetch everything  {amount(outcome.fetch_bytes, "byte")}, for {remote_pages}
      comparison        {comparison(traffic.bytes(), outcome.fetch_bytes)}

    """
}

fn amount(count: Int, noun: Str) -> Text {
  "{count.with_commas()} {noun}{if count == 1 { "" } else { "s" }}"
}

fn comparison(sent: Int, fetched: Int) -> Text {
  if fetched == 0 { return "there was nothing to fetch" }
  "marking sent {(100.0 * F64(sent) / F64(fetched)).to_fixed(2)}% as much"
}

pub fn decisions(all: [Decision]) -> Text {
  var rows: List<List<Text>> = [["page", "bytes to trace here", "bytes to send back", "method"]]
  for decision in all {
    rows.push([
      "{decision.page}",
      decision.estimate.trace_here.with_commas(),
      decision.estimate.send_back.with_commas(),
      decision.method.label,
    ])
  }

  columns = unicode.format_table(rows, [:right, :right, :right])
  columns.lines().map(row => "  {row}\n").join("")
}

pub fn survivor(name: Str) -> Text { "  survivor {printf.replace_control_chars(name)}\n" }
