// A slow model of the language and the scheduler, with random games to try it on. It has its own
// syntax tree, and no queues, and calls nothing in the real code.
import random { Rng }
import ./outcome { Cause, FailureKind, Outcome }
import ./schedule { Schedule, Slot }
import ./script { ThreadId }

// Every game has two counters, two locks and two events, and each thread has the local `seen`.
const declarations = "counter c0\ncounter c1 = 1\nlock m0\nlock m1\nevent e0\nevent e1 auto"
const final_line = 7

data Statement { line: Int, kind: Kind }

type Kind =
  | read(Int)
  | write_next(Int)
  | assert_not_two(Int)
  | wait_for_two(Int)
  | acquire(Int)
  | release(Int)
  | signal(Int)
  | reset(Int)
  | wait(Int)
  | yield
  | if_odd(Int, List<Statement>, List<Statement>)
  | while_below_two(Int, List<Statement>)
  | repeat(Int, List<Statement>)

pub type Game { lines: List<Text>, threads: List<List<Statement>> = [], background: List<Int> = [] }

pub fn Game.text(self) -> Text { @lines.join("\n") }

// Half of these may have background threads.
pub fn random_game(edit rng: Rng) -> Game {
  game = foreground_game(edit rng)
  if rng.chance(0.5) { game.with_background(edit rng) } else { game }
}

// Any of the threads but one may become a background thread.
pub fn Game.with_background(take self, edit rng: Rng) -> Game {
  kept = rng.below(@threads.size)
  for index, statements in @threads {
    if index == kept or rng.chance(0.3) { continue }
    @background.push(index)
    @lines[statements[0].line - 2].insert(0, "background ")
  }

  self
}

pub fn foreground_game(edit rng: Rng) -> Game {
  var game = Game { lines: declarations.lines().map(line => "{line}") + ["finally c0 != c1"] }
  for index in 0..rng.between(2, 4) {
    game.lines.push("thread t{index} \{")
    first = game.write("local seen = c0", :read(0))
    rest = game.random_block(edit rng, 2)
    game.threads.push([first] + rest)
    game.lines.push("}")
  }

  game
}

fn Game.write(edit self, code: Str, take kind: Kind) -> Statement {
  @lines.push(code)
  Statement { line: @lines.size, kind }
}

fn Game.random_block(edit self, edit rng: Rng, depth: Int) -> List<Statement> {
  var block = List<Statement>()
  for _ in 0..rng.between(depth / 2, 3) {
    n = rng.below(2)
    choice = if depth > 0 { rng.below(8) } else { 7 }
    if choice < 2 {
      locks: List<Int> = if depth == 2 and choice == 0 { [n, 1 - n] } else { [n] }
      for lock in locks { block.push(@write("acquire m{lock}", :acquire(lock))) }
      block.append(@random_block(edit rng, 0))
      for lock in locks { block.push(@write("release m{lock}", :release(lock))) }
    } else if choice < 4 {
      block.push(@random_compound(edit rng, n, depth - 1))
    } else {
      (code, kind) = random_step(edit rng, n)
      block.push(@write(code, kind))
    }
  }

  block
}

fn Game.random_compound(edit self, edit rng: Rng, n: Int, depth: Int) -> Statement {
  line = @lines.size + 1
  choice = rng.below(3)
  @lines.push(["if c{n} % 2 == 1 \{", "while c{n} < 2 \{", "repeat {n + 1} \{"][choice])
  body = @random_block(edit rng, depth)
  kind: Kind = match choice {
    0 => {
      @lines.push("} else \{")
      :if_odd(n, body, @random_block(edit rng, depth))
    }
    1 => :while_below_two(n, body)
    else => :repeat(n + 1, body)
  }

  @lines.push("}")
  Statement { line, kind }
}

fn random_step(edit rng: Rng, n: Int) -> (Text, Kind) {
  match rng.below(32) {
    0..=4 => ("seen = c{n}", :read(n))
    5..=12 => ("c{n} = seen + 1", :write_next(n))
    13..=15 => ("assert c{n} != 2", :assert_not_two(n))
    16..=17 => ("wait until c{n} >= 2", :wait_for_two(n))
    18..=22 => ("signal e{n}", :signal(n))
    23..=24 => ("wait e{n}", :wait(n))
    25 => ("reset e{n}", :reset(n))
    26 => if n == 0 { ("acquire m0", :acquire(0)) } else { ("release m0", :release(0)) }
    else => ("yield", :yield)
  }
}

// It may leave threads out, and give a thread slots that it can never reach.
pub fn Game.random_schedule(self, edit rng: Rng) -> Schedule {
  var slots = List<Slot>()
  for _ in 0..rng.below(16) {
    budget: Int? = if rng.chance(0.6) { rng.between(1, 4) } else { none }
    slots.push(Slot { thread: ThreadId(rng.below(@threads.size)), budget })
  }

  if rng.chance(0.7) {
    for thread in 0..@threads.size { slots.push(Slot { thread: ThreadId(thread) }) }
  }

  Schedule { slots, max_steps: rng.below(120), eager_steps: rng.below(2) * rng.below(20) }
}

type World {
  to_do: List<List<Statement>>,
  seen: List<Int>,
  background: List<Int>,
  counters: List<Int> = [0, 1],
  holders: List<Int?> = [none, none],
  events: List<Bool> = [false, false],
}

fn World.has_ended(self) -> Bool {
  @threads().all(thread => @background.has(thread) or @to_do[thread].is_empty())
}

fn World.can_run(self, thread: Int) -> Bool {
  next = @to_do[thread].first() else return false
  match next.kind {
    :acquire(n) => @holders[n] is none
    :wait(n) => @events[n]
    :wait_for_two(n) => @counters[n] >= 2
    else => true
  }
}

fn World.step(edit self, thread: Int) {
  Statement { line, kind } = @to_do[thread].remove(0)
  var first = List<Statement>()
  match kind {
    :read(n) => @seen[thread] = @counters[n]
    :write_next(n) => @counters[n] = @seen[thread] + 1
    :assert_not_two(n) => if @counters[n] == 2 { fail Cause { kind: :assertion, lines: [line] } }
    :acquire(n) => @holders[n] = thread
    :release(n) if @holders[n] != thread => fail Cause { kind: :bad_release, lines: [line] }
    :release(n) => @holders[n] = none
    :signal(n) => @events[n] = true
    :reset(n) => @events[n] = false
    :wait(n) => @events[n] = n == 0
    :wait_for_two(_) | :yield => {}
    :if_odd(n, odd, even) => first = if @counters[n] % 2 == 1 { odd } else { even }
    :while_below_two(n, body) => if @counters[n] < 2 { first = body + [Statement { line, kind }] }
    :repeat(times, body) => if times > 0 {
      first = body + [Statement { line, kind: :repeat(times - 1, body) }]
    }
  }

  @to_do[thread] = first + @to_do[thread]
  cycle = @threads().filter(each => @waits_for_itself(each))
  if not cycle.is_empty() { fail Cause { kind: :lock_cycle, lines: @lines_of(cycle) } }
}

fn World.threads(self) -> List<Int> { List.filled_by(@to_do.size, thread => thread) }

fn World.lines_of(self, threads: [Int]) -> List<Int> {
  Set.of(threads.map(thread => @to_do[thread][0].line)).keys().sorted()
}

fn World.waits_for(self, thread: Int) -> Int? {
  next = try @to_do[thread].first()
  if next.kind is :acquire(n) { @holders[n] } else { none }
}

// With two locks, a cycle has at most two threads.
fn World.waits_for_itself(self, thread: Int) -> Bool {
  @waits_for(thread) is some(holder) and @waits_for(holder) == thread
}

// Returns the statements and all that's inside them. A loop that has begun is still in `to_do`.
fn all_within(block: [Statement]) -> List<Kind> {
  block.flat_map(
    statement => [statement.kind] + match statement.kind {
      :if_odd(_, odd, even) => all_within(odd) + all_within(even)
      :while_below_two(_, body) | :repeat(_, body) => all_within(body)
      else => List<Kind>()
    }
  )
}

fn World.might_release(self, helper: Int, waiter: Int) -> Bool {
  ahead = all_within(@to_do[helper])
  match @to_do[waiter][0].kind {
    :acquire(n) => @holders[n] == helper and ahead.has(:release(n))
    :wait(n) => ahead.has(:signal(n))
    :wait_for_two(n) => ahead.has(:write_next(n))
    else => false
  }
}

fn World.frozen(self) -> List<Int> {
  left = @threads().filter(thread => not @to_do[thread].is_empty())
  var alive = left.filter(thread => @can_run(thread))
  for _ in left {
    alive = left.filter(thread => alive.has(thread) or alive.any(by => @might_release(by, thread)))
  }

  left.filter(thread => not alive.has(thread))
}

fn World.to_blame(self, stuck: [Int]) -> List<Int> {
  stuck.filter(start => not @background.has(start)).map(start => {
    var thread = start
    while @waits_for(thread) is some(holder) and stuck.has(holder) { thread = holder }
    thread
  })
}

fn World.ending(self) -> Outcome {
  if @has_ended() {
    if @counters[0] != @counters[1] { return :passed }
    return :failed(Cause { kind: :assertion, lines: [final_line] })
  }

  left = @threads().filter(thread => not @to_do[thread].is_empty())
  if left.any(thread => @can_run(thread)) {
    to_blame = @to_blame(@frozen())
    if to_blame.is_empty() { return :unfinished }
    return :failed(Cause { kind: :freeze, lines: @lines_of(to_blame) })
  }

  :failed(Cause { kind: :stuck, lines: @lines_of(@to_blame(left)) })
}

// Returns the thread that takes each step, and how the run ends.
pub fn Game.play(self, schedule: Schedule) -> (List<ThreadId>, Outcome) {
  var world = @start()
  world.play(schedule)
}

fn Game.start(self) -> World {
  World { to_do: @threads, seen: List.filled(@threads.size, 0), background: @background }
}

fn World.play(edit self, schedule: Schedule) -> (List<ThreadId>, Outcome) {
  var slots = copy schedule.slots, yielded = Set<ThreadId>(), order = List<ThreadId>()
  while order.size < schedule.max_steps and not @has_ended() {
    at = slots.find_where(slot => @can_run(slot.thread) and not yielded.has(slot.thread)) else {
      if yielded.is_empty() { break }
      yielded.clear()
      continue
    }

    thread = slots[at].thread
    order.push(thread)
    if @to_do[thread][0].kind is :yield and order.size > schedule.eager_steps {
      yielded.add(thread)
    }

    @step(thread) catch cause { return (order, :failed(cause)) }
    budget = slots[at].budget else continue
    if budget > 1 {
      slots[at].budget = budget - 1
    } else {
      slots.remove(at)
      yielded.clear()
    }
  }

  (order, @ending())
}

pub fn Game.frozen_after(self, schedule: Schedule) -> List<ThreadId> {
  var world = @start()
  _ = world.play(schedule)
  world.frozen().map(thread => ThreadId(thread))
}

// Tries the orders of steps that could follow the schedule, nearest first. A counter may grow for
// ever, so this stops after a few thousand states.
pub fn Game.may_run_after(self, schedule: Schedule, threads: [ThreadId]) -> Bool {
  var first = @start()
  _ = first.play(schedule)
  var visited = Set.of([first]), queue = Deque<World>()
  queue.push_back(first)
  while visited.size < 2000 and queue.pop_front() is some(world) {
    if threads.any(thread => world.can_run(thread)) { return true }
    for thread in world.threads().filter(each => world.can_run(each)) {
      var next = copy world
      next.step(thread) catch _ { continue }
      if visited.add(next) { queue.push_back(next) }
    }
  }

  false
}

// Tries every order of steps, and returns each way to fail with the fewest steps that reach it.
// A game whose counters grow for ever needs `max_steps`.
pub fn Game.shortest_failures(self, max_steps: Int? = none) -> Map<Outcome, Int> {
  start = @start()
  var shortest = Map<Outcome, Int>(), visited = Set.of([start]), queue = Deque<(World, Int)>()
  queue.push_back((start, 0))
  while queue.pop_front() is some((world, steps)) {
    if world.ending() is :failed(cause) { _ = shortest.get_or_insert(:failed(cause), steps) }
    if world.has_ended() or steps == max_steps { continue }
    for thread in world.threads().filter(each => world.can_run(each)) {
      var next = copy world
      next.step(thread) catch cause {
        _ = shortest.get_or_insert(:failed(cause), steps + 1)
        continue
      }

      if visited.add(next) { queue.push_back((next, steps + 1)) }
    }
  }

  shortest
}
