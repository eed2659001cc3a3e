import keys
import server/scenarios
import ./samples
import ./scenes { Team, test_keys, with_two_orders }

with scenarios, Keys, keys.KeyChecks = test_keys()

// All that a request could change about the goods of A and B.
fn state_of_goods(team: Team) -> List<Text> {
  ["/orders", "/purchases/A", "/purchases/B", "/purchases/A/moves", "/refunds"].map(
    path => team.agent.get(path).body
  )
}

// Each route that takes `lines`, and a body for it that has these.
fn requests_for(lines: Str) -> List<(Text, Text)> {
  [
    ("/orders/A/cancel", "\{\"lines\":[{lines}],\"reason\":\"other\"}"),
    ("/orders/A/cancel/preview", "\{\"lines\":[{lines}],\"reason\":\"other\"}"),
    ("/orders/A/split", "\{\"lines\":[{lines}]}"),
    ("/orders/A/move", "\{\"lines\":[{lines}],\"to\":\"B\"}"),
  ]
}

test "a null quantity is refused, and one that's left out takes the whole line" {
  with_two_orders(team => {
    before = state_of_goods(team)
    (mugs, lamp) = (team.line("A", "mug"), team.line("A", "lamp"))
    null_mugs = "\{\"line\":{mugs},\"quantity\":null}"
    for (path, body) in requests_for(null_mugs) + requests_for("\{\"line\":{lamp}},{null_mugs}") {
      expect team.agent.post(path, body).status() == 400
    }

    expect state_of_goods(team) == before
    expect team.cancel("A", [("mug", 1)]).int_at("refunds.0.amount") == 1000
    the_rest = "\{\"lines\":[\{\"line\":{mugs}}],\"reason\":\"other\"}"
    expect team.agent.post("/orders/A/cancel", the_rest).int_at("refunds.0.amount") == 2000

    split = team.split("B", "lamp", 1, address: "null")
    expect split.text_at("to.number") == "B.2" and split.json_at("to.address") == samples.home
  })
}
