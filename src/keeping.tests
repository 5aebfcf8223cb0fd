import random
import ./drawing
import ./model
import ./outage { Capacity, Mark, Outage, Service }
import ./samples { cpu, crowded, kept, kept_full, lost, memory, on, service, with_cpu, with_parts }

fn modes(given: Outage) -> List<Mode> {
  region = Region.of(given)
  left = Narrowed.of(region)
  left.actual(choose(left).plan.modes)
}

fn refusal(given: Outage) -> Text? {
  _ = modes(given) catch problem { return problem.message() }
  none
}

test "a more important service stops for a kept one, whose upgrade still goes by its priority" {
  (mark, expected) = each(
    (Mark.keep, [Mode.full, :stopped, :reduced]),
    (Mark.keep_full, [Mode.reduced, :stopped, :full]),
  )
  given = with_cpu(9, [
    service("web", 1, cpu(5), reduced: cpu(3)),
    service("search", 2, cpu(6)),
    Service { ..service("ledger", 7, cpu(5), reduced: cpu(3)), mark },
  ])

  expect modes(each(given, crowded(given)))[..3] == expected
}

test "a service isn't blamed for the full mode of a less important one that it needs" {
  given = with_cpu(10, [
    kept_full(service("db", 9, cpu(8), reduced: cpu(4))),
    kept(service("web", 1, cpu(3, [on("db")]))),
  ])

  expect refusal(each(given, crowded(given))) == "can't keep db: there's no room"
}

test "the first service that can't be kept is named, whatever is wrong with a later one" {
  (priority, expected) =
    each((1, "can't keep web: it needs what's lost"), (3, "can't keep mail: there's no room"))
  given = with_cpu(1, [
    kept_full(service("web", priority, cpu(9, [on("db")]), reduced: cpu(0))),
    kept(service("mail", 2, cpu(2))),
    lost(service("db", 9, cpu(1))),
  ])

  expect refusal(given) == expected
}

test "marks are refused just if no plan obeys them, with the first service that's to blame" {
  set_time_limit(120s)
  var messages = List<Text>()
  for seed in 0..3000 {
    given = if seed % 3 == 0 {
      drawing.with_marks(drawing.random_tangle(seed), seed)
    } else {
      drawing.with_marks(drawing.random_outage(seed, :free, 6), seed, one_in: 2)
    }

    expect refusal(given) == model.refusal(given)
    messages.push(refusal(given) else "")
  }

  // Each outcome was drawn often.
  for ending in ["room", "lost"] { expect messages.count(text => text.ends_with(ending)) > 200 }
  expect messages.count(text => text.is_empty()) > 200
}

fn all_kept(given: Outage) -> Outage {
  Outage { ..given, services: given.services.filter(listed => listed.name != "huge").map(kept) }
}

test "the search settles the marks in a small region, and says where it gave up in a larger one" {
  set_time_limit(120s)
  (parts, others, reason) = each(
    (10, 300, "there's no room"),
    (20, 79, "there's no room"),
    (60, 1, "the search was cut short"),
  )

  var given = with_parts(parts, "mail")
  given.services += List.filled_by(others, at => service("job{at}", 4, cpu(0)))
  expect refusal(all_kept(given)) == "can't keep mail: {reason}"
}

test "marks that the current modes obey aren't refused, though the search can't find those" {
  set_time_limit(120s)

  // The capacity is exactly what the parts take now, and hardly any other mix adds up to that.
  var rng = random.new(1), parts = List<Service>()
  var capacity = Capacity { cpu: 0, memory: 0, storage: 0 }
  for at in 0..60 {
    size = 1_000_000_000_000_000 + rng.below(1_000_000_000_000_000)
    current = if at % 2 == 0 { Mode.full } else { Mode.reduced }
    parts.push(kept(service("part{at}", 1, cpu(size), memory(size), current)))
    if current == :full { capacity.cpu += size } else { capacity.memory += size }
  }

  given = Outage { capacity, services: parts + [service("wiki", 0, cpu(1), current: :stopped)] }
  expect secure(Region.of(given)).gave_up_at is not none
  expect modes(given) == model.modes_now(given)
}
