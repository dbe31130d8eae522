// Which links cross between machines, and how many rounds their messages take.
import server/scenarios { run_command }
import ../main { reports_on, with_tool }

// The object fills eight pages of 512 bytes, and the cache ends up with a clean copy of the last.
const eight_pages = "new a 0 4032\nroot a\nread a"

test "the sizes of a page and a stripe decide what's fetched, and which links cross"
    with scenarios {
  // There's the root, and a link from each stripe to the next.
  (stripe_pages, links) = each((1, "8 links"), (2, "4 links"), (8, "1 link"))
  with_tool(() => {
    options = "--page-bytes 512 --stripe-pages {stripe_pages} --cache-pages 1"
    output = run_command("run {options}", input: eight_pages).stdout
    expect output.contains("marking           {links} in ")
    expect output.contains("fetch everything  3,648 bytes, for 7 pages")
  })
}

// Returns the rounds that a pause takes on a single server.
fn rounds_with(options: Str) -> Int {
  output = run_command("run --servers 1 {options}", input: eight_pages).stdout
  words = output.words().list()
  over = words.find("over") else panic("the report gives the rounds")
  words[over + 1].to_int() else panic("there are under a thousand")
}

// There's a message each way, and between them the server waits for eight of the longest delays.
test "the longest delay and the seed decide how many rounds a pause takes" with scenarios {
  with_tool(() => {
    expect rounds_with("") == 10
    rounds = [0, 1, 2].map(seed => rounds_with("--max-delay 50 --seed {seed}"))
    expect rounds.all(count => 402 <= count <= 500) and Set.of(rounds).size > 1
    expect rounds_with("--max-delay 50 --seed 1") == rounds[1]
  })
}

// Each object has a server to itself. Each step along the chain halves the credit, until a server
// has too little for two batches. So 81 links are sent, though there are only 78 and the root.
test "a server that's short of credit sends its links by way of the main computer" with scenarios {
  steps = List.filled_by(40, n => "new c{n} 2 8")
    + List.filled_by(40, n => "new leaf{n} 0 24")
    + List.filled_by(39, n => "link c{n} 0 c{n + 1}; link c{n} 1 leaf{n}")
  options = "--servers 80 --page-bytes 32 --stripe-pages 1 --cache-pages 1"
  with_tool(() => {
    expect reports_on(options, [steps.join("; "), "root c0; read leaf39"]) == """
      pause 1, at the end
        survivors         79 of 80 objects
        modified pages    0 traced here, 0 sent back
        marking           81 links in 262 messages, over 50 rounds
        traffic           18,023 bytes
          links           344
          modified pages  0
          overhead        17,679
        fetch everything  2,592 bytes, for 79 pages
        comparison        marking sent 695.33% as much

      """
  })
}
