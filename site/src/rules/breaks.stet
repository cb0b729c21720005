// Finds the cheapest way to cut a song into pages. It works back from the song's end, and records
// the best page to set from each block on each side.
import ./galley {
  Cost, Galley, Page, Side, side_of, total_cost, total_forbidden, total_giving_way, total_price,
}

// Where the best page ends, and what it and all of the pages after it cost.
data Choice { to: Size, cost: Cost }

// The best pages that start at one block.
data Choices { left: Choice, right: Choice }

const finished = Choice { to: 0, cost: Cost {} }

fn Choices.on(self, side: Side) -> Choice {
  if side == :left { @left } else { @right }
}

// The cost of one page, and then of the best pages after it.
fn cost_through(galley: Galley, side: Side, from: Size, to: Size, next: Choices) -> Cost {
  page = galley.cost(side, from, to)
  rest = next.on(side.other()).cost
  Cost {
    forbidden_turns: page.forbidden_turns + rest.forbidden_turns,
    ticks_giving_way: page.ticks_giving_way + rest.ticks_giving_way,
    price: page.price + rest.price,
  }
}

// The same as a rank, for proofs, whose numbers can't overflow.
spec fn rank_through(
  galley: Galley,
  side: Side,
  from: Size,
  to: Size,
  next: Choices,
) -> (Int, Int, Int) {
  page = galley.cost(side, from, to)
  rest = next.on(side.other()).cost
  (
    page.forbidden_turns + rest.forbidden_turns,
    page.ticks_giving_way + rest.ticks_giving_way,
    page.price + rest.price,
  )
}

spec fn is_best(galley: Galley, table: [Choices], side: Side, from: Size, choice: Choice) -> Bool {
  galley.can_hold(side, from, choice.to)
    and choice.cost.rank() == rank_through(galley, side, from, choice.to, table[choice.to])
    and every to in from..table.size {
      if galley.can_hold(side, from, to) {
        choice.cost.rank() <= rank_through(galley, side, from, to, table[to])
      }
    }
}

spec fn is_solved_from(galley: Galley, table: [Choices], start: Int) -> Bool {
  table.size == galley.slugs.size + 1
    and table[galley.slugs.size] == Choices { left: finished, right: finished }
    and every from in start..galley.slugs.size {
      is_best(galley, table, :left, from, table[from].left)
        and is_best(galley, table, :right, from, table[from].right)
    }
}

fn choose(galley: Galley, table: [Choices], side: Side, from: Size) -> Choice {
  proved require from < galley.slugs.size and table.size == galley.slugs.size + 1
  claim is_best(galley, table, side, from, result)

  shortest = if side == :right { from } else { from + 1 }
  var best = Choice {
    to: shortest,
    cost: cost_through(galley, side, from, shortest, table[shortest]),
  }

  for to in shortest + 1..table.size {
    if not galley.can_hold(side, from, to) { break }
    cost = cost_through(galley, side, from, to, table[to])
    if cost.rank() <= best.cost.rank() { best = Choice { to, cost } }
  }

  best
}

pub type Breaks { pub readonly galley: Galley, table: List<Choices> }
  claim is_solved_from(@galley, @table, 0)

pub fn Breaks.new(take galley: Galley) -> Breaks {
  claim result.galley == galley

  var table = List.filled(galley.slugs.size + 1, Choices { left: finished, right: finished })
  for from in reverse 0..galley.slugs.size {
    invariant is_solved_from(galley, table, from)

    // The left comes first, since a blank right page leads to it.
    table[from].left = choose(galley, table, :left, from)
    table[from].right = choose(galley, table, :right, from)
  }

  Breaks { galley, table }
}

fn Breaks.least_cost(self, from: Size, side: Side) -> Cost { @table[from].on(side).cost }

pub fn Breaks.price_from(self, side: Side) -> Int { @least_cost(0, side).price }

// The song's pages, if it starts on page `first`.
pub fn Breaks.pages(self, first: Size) -> List<Page> {
  spec least = @least_cost(0, side_of(first))
  claim @galley.is_cut_into(result, first)
  claim @galley.has_nothing_cheaper(result, first)
  claim terminates

  var pages = List<Page>(), from: Size = 0, number = first
  while from < @galley.slugs.size {
    invariant from <= @galley.slugs.size and number == first + pages.size
    invariant @galley.is_cut_up_to(from, pages, first)
    invariant total_forbidden(pages) + @least_cost(from, side_of(number)).forbidden_turns
      == least.forbidden_turns
    invariant total_giving_way(pages) + @least_cost(from, side_of(number)).ticks_giving_way
      == least.ticks_giving_way
    invariant total_price(pages) + @least_cost(from, side_of(number)).price == least.price
    decreases (@galley.slugs.size - from, number % 2)

    side = side_of(number)
    to = @table[from].on(side).to
    pages.push(Page { number, from, to, cost: @galley.cost(side, from, to) })
    from = to
    number += 1
  }

  prove every rival: List<Page> {
    if @galley.is_cut_into(rival, first) { least.rank() <= total_cost(rival) }
  } by {
    no_ending_is_cheaper(self, first, rival, 0)
  }

  pages
}

// By induction from the rival's last page, none of its endings beats the table's.
proof fn no_ending_is_cheaper(breaks: Breaks, first: Size, rival: [Page], at: Int) {
  require breaks.galley.is_cut_into(rival, first) and 0 <= at < rival.size
  decreases rival.size - at
  claim breaks.least_cost(rival[at].from, side_of(rival[at].number)).rank()
    <= total_cost(rival[at..])

  prove rival[at..] == [rival[at]] + rival[at + 1..]

  if at + 1 < rival.size { no_ending_is_cheaper(breaks, first, rival, at + 1) }
}
