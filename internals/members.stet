// The members of a basis that's being worked out, and remainders by them.

import ./layout { Degree, Layout }
import ./modular { Factor, Modulus }
import ./order { Order }
import ./pairs { Pair, Sugar }
import ./reduction { Rest, first_divisor }
import ./squaring { Race }
import ./terms { Flat, Terms }

// A polynomial whose leading coefficient is 1. `lead` has its leading term's exponents, and
// `tail_degree` is the highest degree of its other terms.
pub type Member {
  pub readonly layout: Layout,
  pub readonly flat: Flat,
  pub readonly lead: List<Int>,
  tail_degree: Degree?,
  pub readonly sugar: Sugar,
}

pub Member is Equal

// Scales a polynomial, or returns none for zero.
pub fn Member.of(take flat: Flat, sugar: Sugar, order: Order, prime: Modulus) -> Member? {
  inverse = Factor.new(modular.inverse(try flat.coefficients.first(), prime), prime)
  for edit value in flat.coefficients { value = inverse.times(value, prime) }

  words = order.layout.words
  lead = order.exponents(flat.keys[..words])
  tail_degree = flat.keys[words..].chunks(words).map(key => order.degree(key)).max()
  Member { layout: order.layout, flat, lead, tail_degree, sugar }
}

fn Member.degree(self) -> Degree { max(@lead.sum(), @tail_degree else 0) }

fn Member.repack(edit self, layout: Layout) {
  if @degree() > layout.format.capacity() { panic("the fields are too narrow for a member") }

  @flat.keys = layout.repacked(@layout, @flat.keys)
  @layout = layout
}

pub fn Member.excess(self) -> Sugar { @sugar - @lead.sum() }

// The cheapest divisor is tried first, even if a later member's leading term divides its own.
// That's the one that adds the least sugar. With other choices, some eliminations take hundreds of
// times as long.
fn Member.cost(self) -> (Sugar, Size) { (@excess(), @flat.coefficients.size) }

// What's to be divided: a polynomial, or what's left when two members' leading terms cancel.
pub type Step = given(Member) | pair(Pair)

pub type Members {
  pub readonly order: Order,
  prime: Modulus,
  method: Method,
  // A member that's been dropped leaves a gap, so that the others keep their positions.
  all: List<Member?> = [],
  // The members' positions and their leading keys, in the order of their costs.
  cheapest_first: List<Size> = [],
  leads: List<u64> = [],
  // The members have this many terms in all.
  term_count: Size = 0,
}

// How a step's remainder is found. Squaring needs a graded order.
pub type Method = dividing | dividing_or_squaring

// The fields begin as narrow as they can be.
pub fn Members.new(order: Order, prime: Modulus, method: Method) -> Members {
  require method is :dividing or order.is_graded()

  Members { order: order.for_degree(0), prime, method }
}

pub inline fn Members.member(self, at: Size) -> read Member {
  @all[at] else panic("a member that's in use isn't dropped")
}

pub fn Members.add(edit self, take member: Member) {
  require member.layout == @order.layout

  place = @cheapest_first.partition_point(at => @member(at).cost() <= member.cost())
  words = @order.layout.words
  later = @leads.split_off(place * words)
  @leads.extend(member.flat.keys[..words])
  @leads.append(later)
  @cheapest_first.insert(place, @all.size)
  @term_count += member.flat.coefficients.size
  @all.push(member)
}

pub fn Members.keep_only(edit self, kept: Set<Size>) {
  if @cheapest_first.all(at => kept.has(at)) { return }

  for at in @cheapest_first {
    if not kept.has(at) { @all[at] = none }
  }

  @cheapest_first.retain(at => kept.has(at))
  @leads = @cheapest_first.flat_map(at => copy @member(at).flat.keys[..@order.layout.words])
  @term_count = @cheapest_first.sum(at => @member(at).flat.coefficients.size)
}

// A step needs a term whose degree is over 2^63 - 1.
pub data DegreeTooLarge {}

// A step needs a term of this degree, which the fields can't hold.
type TooNarrow { degree: i128 }

// Returns a step's remainder, or none if that's zero. A generator may need far wider fields than
// its remainder does, and those would slow every later step, so they're only kept if they're
// needed.
pub fn Members.remainder(edit self, step: Step) -> Member? fails DegreeTooLarge {
  capacity = Int(@order.layout.format.capacity())
  if step is not :given(given) or given.degree() <= capacity { return @fitted_remainder(step) }

  @repack(given.degree())
  var remainder = @fitted_remainder(step)
  @repack(max(capacity, remainder?.degree() else 0))
  if edit remainder is some(member) { member.repack(@order.layout) }
  remainder
}

// If the step outgrows the fields, it's begun again in wider ones.
fn Members.fitted_remainder(edit self, step: Step) -> Member? fails DegreeTooLarge {
  loop {
    return (if @order.layout.words == 1 { @divide<1>(step) } else { @divide<0>(step) }) catch e {
      if e.degree > Int.max_value() { fail DegreeTooLarge {} }
      @repack(Int(e.degree))
      continue
    }
  }
}

// No member may have a higher degree than this.
fn Members.repack(edit self, degree: Degree) {
  order = @order.for_degree(degree)
  @leads = order.layout.repacked(@order.layout, @leads)
  for edit slot in @all {
    if edit slot is some(member) { member.repack(order.layout) }
  }

  @order = order
}

fn Members.divide<fixed>(self, step: Step) -> Member? fails TooNarrow {
  @with_dividend<fixed, Member?>(step, (edit rest, sugar) => @reduce<fixed>(step, edit rest, sugar))
}

// Passes `work` what a step has to divide, and its sugar.
inline fn Members.with_dividend<fixed, R: Owned>(
  self,
  step: Step,
  work: fn(edit Rest<fixed>, Sugar) -> R fails TooNarrow,
) -> R fails TooNarrow {
  match step {
    :given(member) => {
      keys = @order.layout.repacked(member.layout, member.flat.keys)
      var rest = Rest<fixed>.new(keys, member.flat.coefficients, @order.layout, @prime)
      work(edit rest, member.sugar)
    }

    :pair(pair) => {
      // The leading terms cancel, so their common multiple never has to be packed.
      var rest = Rest<fixed>.new([], [], @order.layout, @prime)
      for (at, coefficient) in [(pair.first, u64(1)), (pair.second, @prime - 1)] {
        member = @member(at)
        factor = List.filled_by(member.lead.size, n => pair.multiple[n] - member.lead[n])
        @subtract<fixed>(edit rest, @order.key(factor), coefficient, member)
      }

      work(edit rest, pair.sugar)
    }
  }
}

fn Members.reduce<fixed>(self, step: Step, edit rest: Rest<fixed>, first_sugar: Sugar) -> Member?
    fails TooNarrow {
  layout = @order.layout
  words = layout.words_as<fixed>()
  var out = Flat {}, sugar = first_sugar, scratch = layout.constant_key()
  var race = Race.new(rest.term_count(), @term_count, @prime)
  edit key = scratch[..words]
  while rest.take_leading(edit key) is some(coefficient) {
    place = first_divisor<fixed>(layout, @leads, key) else {
      out.keys.extend(key)
      out.coefficients.push(coefficient)
      continue
    }

    member = @member(@cheapest_first[place])
    for word in 0..words {
      key[word] = layout.format.quotient(key[word], member.flat.keys[word])
    }

    sugar = max(sugar, member.sugar + @order.degree(key))
    @subtract<fixed>(edit rest, key, coefficient, member)
    if @method is :dividing { continue }

    divisor_terms = member.flat.coefficients.size
    if race.step(divisor_terms, square => @by_squaring(step, square)) is some(remainder) {
      return Member.of(@order.flat(remainder), sugar, @order, @prime)
    }
  }

  Member.of(out, sugar, @order, @prime)
}

// Squaring only ever replaces a factor of a term with lower terms, as division does. So its
// remainder serves as well, though it may be another one while the basis isn't complete.
fn Members.by_squaring(self, step: Step, square: fn(Terms, [read Terms]) -> Terms?) -> Terms?
    fails TooNarrow {
  dividend = @with_dividend<0, Terms>(step, (edit rest, _) => @order.terms(rest.take_all(), @prime))
  members = @cheapest_first.map(at => @order.terms(@member(at).flat, @prime))
  var divisors = List<read Terms>()
  for member in members { divisors.push(member) }
  square(dividend, divisors)
}

// This makes every product that's packed in the order's fields, so it keeps their exponents from
// spilling. Squaring works on whole polynomials, whose products choose fields of their own.
inline fn Members.subtract<fixed>(
  self,
  edit rest: Rest<fixed>,
  key: [u64],
  coefficient: u64,
  member: Member,
) fails TooNarrow {
  claim fails
    == (member.tail_degree is some(highest)
      and @order.degree(key) + highest > @order.layout.format.capacity())

  tail_degree = member.tail_degree else return
  degree = @order.degree(key)
  if not @order.layout.can_hold_product(degree, tail_degree) {
    fail TooNarrow { degree: i128(degree) + tail_degree }
  }

  rest.subtract_tail(key, coefficient, member.flat)
}
