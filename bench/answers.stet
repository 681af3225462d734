// Checks what the requests that bench/pace.stet times return, since a pass could be kept fast by
// getting it wrong. They take too long for a test that isn't optimized, so test/pace.sh runs this.
import ./requests { Request, Way }

data Answer { title: Text, found: Text, expected: Text }

fn main() -> u8 {
  answers = customers() + high_damping() + traces()
  wrong = answers.filter(answer => answer.found != answer.expected)
  for answer in wrong {
    Console.print("{answer.title}: found \"{answer.found}\", and expected \"{answer.expected}\"")
  }

  Console.print("{wrong.size} of {answers.size} answers were wrong")
  if wrong.is_empty() { 0 } else { 1 }
}

fn customers() -> List<Answer> {
  customers = requests.customer_after_customer()
  var answers = List<Answer>()
  for at, customer in customers[..40] {
    good = 100 * (at + 1)
    answers.push(Answer {
      title: "customer {at + 1}",
      found: ranked(customer, [good]),
      expected: "{good} 0.262024, after 132 passes",
    })
  }

  answers.push(Answer {
    title: "customer 41's list",
    found: listed(customers[40]),
    expected: "[4100, 4101, 4109, 4108, 4110, 4107, 4106, 4111, 4105, 4104], after 55 passes",
  })

  answers
}

fn high_damping() -> List<Answer> {
  warm = requests.warm_start_at_a_high_damping()
  [
    Answer {
      title: "a cold start at 0.99",
      found: ranked(warm.cold(), [0, 1]),
      expected: "0 0.502513, 1 0.497487, after 2589 passes",
    },
    Answer {
      title: "a warm start at 0.99",
      found: ranked(warm, [0, 1]),
      expected: "0 0.502513, 1 0.497487, after 2081 passes",
    },
  ]
}

fn traces() -> List<Answer> {
  var answers = List<Answer>()
  for way in Way.all {
    for amount in [requests.ordinary_trace] + requests.tiny_traces {
      answers.push(Answer {
        title: "{way.name} of {amount}",
        found: ranked(requests.with_traces(way, amount), [100]),
        expected: "100 0.262024, after 114 passes",
      })
    }
  }

  answers
}

// Writes these nodes' scores, and the ranking's passes.
fn ranked(request: Request, nodes: [Int]) -> Text {
  :converged(ranking) = request.rank() else return "it didn't converge"
  scores = nodes.map(node => "{node} {ranking.scores[node].to_fixed(6)}")
  "{scores.join(", ")}, after {ranking.passes} passes"
}

fn listed(request: Request) -> Text {
  :settled(list) = request.best_ten() else return "it didn't settle"
  "{list.entries.map(entry => entry.key)}, after {list.passes} passes"
}
