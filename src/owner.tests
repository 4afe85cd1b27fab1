import concurrency_check { Call, Timing }
import tasks

// With so few names, callers often meet the same one.
type Name = ann | bo | cy
type City = leeds | york

// A row with no city is a stub.
type Step = look_up(Kind, Name, Name) | apply(Kind, Name, City?)
type Steps = List<Step> where it.size <= 4

const pace = Timing { gaps: [0s, 0s, 1ms, 5ms] }

fn key_of(name: Name) -> NaturalKey { NaturalKey(Text(name.name)) }

fn send(step: Step) -> List<Surrogate> {
  match step {
    :look_up(kind, a, b) => look_up(kind, [key_of(a), key_of(b)])
    :apply(kind, name, none) => apply(kind, [FeedRow { key: key_of(name), attributes: none }])
    :apply(kind, name, some(city)) =>
      apply(kind, [FeedRow { key: key_of(name), attributes: [Text(city.name)] }])
  } catch e {
    panic("the owner answers every call: {e}")
  }
}

// Has each caller take its steps at the same time as the others.
fn race(callers: [Steps]) -> (List<Call<Step, List<Surrogate>>>, Dimensions) {
  with Owner = mailbox.new() {
    tasks.all(
      () => {
        calls = tasks.map(
          callers,
          steps => steps.map(step => concurrency_check.call(step, pace, sent => send(sent))),
        )
        Owner.close()
        concurrency_check.merge(calls)
      },
      () => serve(Dimensions()),
    )
  }
}

// The model is the keys in the order in which they were first seen.
fn number_in_model(edit seen: List<(Kind, Name)>, kind: Kind, name: Name) -> Int {
  seen.push_unique((kind, name))
  1 + (seen.filter(each => each.0 == kind).find((kind, name)) else panic("it was just added"))
}

fn fits(edit seen: List<(Kind, Name)>, call: Call<Step, List<Surrogate>>) -> Bool {
  expected: List<Int> = match call.request {
    :look_up(kind, a, b) => [
      number_in_model(edit seen, kind, a),
      number_in_model(edit seen, kind, b),
    ]
    :apply(kind, name, _) => [number_in_model(edit seen, kind, name)]
  }

  call.result is some(surrogates) and surrogates.map(surrogate => Int(surrogate)) == expected
}

test "racing lookups and feeds' rows match some sequential order" (a: Steps, b: Steps, c: Steps) {
  (calls, _) = race([a, b, c])
  expect calls.size == a.size + b.size + c.size and calls.all(call => call.result is not none)
  expect concurrency_check.find_violation(List<(Kind, Name)>(), calls, fits) is none
}

test "in any order, only a real row leaves a version, whether it races lookups or stubs" {
  lookups: Steps = [:look_up(:customer, :ann, :bo)]
  stubs: Steps = [:apply(:customer, :ann, none), :apply(:customer, :bo, none)]
  first_caller = each(lookups, stubs)
  (calls, dimensions) = simulate(only: [], () => race([
    first_caller,
    [:look_up(:customer, :bo, :ann)],
    [:apply(:customer, :ann, :york)],
  ]))
  expect calls.all(call => call.result is not none)
  expect concurrency_check.find_violation(List<(Kind, Name)>(), calls, fits) is none

  members = dimensions.customers.members.sorted_by(member => Text(member.key))
  expect members.map(member => member.history) == [History { undated: [["york"]] }, History {}]
}
