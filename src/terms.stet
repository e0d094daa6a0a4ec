// The center's incentives and deductions, each of which is an amount per litre.
import csv
import ./names { Name }
import ./records
import ./units { Entry, Litres, Milk, Percent, PercentEntry, Rate, is_same_number, to_percent }

pub type Kind = incentive | deduction
pub type Threshold = fat(Percent) | solids(Percent) | litres(Litres)
pub data Term { name: Text, kind: Kind, per_litre: Rate, threshold: Threshold? }

// An incentive applies from its threshold up, and a deduction below it. So there's no way to write
// a term that favors poorer milk. Claims use this and not `applies_to`, so that one slip can't
// change both sides.
pub spec fn Term.is_due(self, milk: Milk) -> Bool {
  match (@kind, @threshold) {
    (_, none) => true
    (:incentive, some(:fat(from))) => from <= milk.fat
    (:incentive, some(:solids(from))) => from <= milk.solids
    (:incentive, some(:litres(from))) => from <= milk.litres
    (:deduction, some(:fat(below))) => milk.fat < below
    (:deduction, some(:solids(below))) => milk.solids < below
    (:deduction, some(:litres(below))) => milk.litres < below
  }
}

pub fn Term.applies_to(self, milk: Milk) -> Bool {
  claim result == @is_due(milk)

  // A farmer who just reaches a threshold gets the incentive, and isn't charged the deduction.
  claim if @threshold == :fat(milk.fat)
      or @threshold == :solids(milk.solids)
      or @threshold == :litres(milk.litres) {
    result == (@kind is :incentive)
  }

  threshold = @threshold else return true
  is_reached = match threshold {
    :fat(least) => milk.fat >= least
    :solids(least) => milk.solids >= least
    :litres(least) => milk.litres >= least
  }

  match @kind {
    :incentive => is_reached
    :deduction => not is_reached
  }
}

// No name is blank, and no two are the same, by the rules for farmers' names.
pub spec fn have_own_names(terms: [Term]) -> Bool {
  every at, term in terms {
    Name.of(term.name) is not none
      and every earlier in terms[..at] { names.key(earlier.name) != names.key(term.name) }
  }
}

type Measure = fat | snf | litres
data Row { name: Name, kind: Kind, per_litre: Rate, measure: Measure?, threshold: Entry? }
Row is csv.Csv

pub table Problem | message: Str {
  half_given      | "give both a measure and a threshold, or neither"
  not_percent     | "a threshold for fat or snf must be from 0 to 100"
  not_litres      | "a threshold for litres must be above 0"
  repeated_name   | "an earlier term has the same name"
}

pub data InvalidTerm { line: Size, problem: Problem }

InvalidTerm is Shown {
  fn text(self) -> Text { "line {@line}: {@problem.message}" }
}

pub fn read(text: Str) -> List<Term> {
  claim if succeeds { have_own_names(result) }

  var found = List<Term>(), taken = Set<Text>()
  for (line, row) in records.read<Row>(text) {
    invariant every term in found { taken.has(names.key(term.name)) }

    if not taken.add(names.key(row.name)) { fail InvalidTerm { line, problem: :repeated_name } }
    threshold = read_threshold(row) catch problem { fail InvalidTerm { line, problem } }
    found.push(Term { name: row.name, kind: row.kind, per_litre: row.per_litre, threshold })
  }

  found
}

fn read_threshold(row: Row) -> Threshold? {
  // The threshold is the row's own number, on the measure that the row names.
  claim if succeeds {
    match result {
      none => row.measure is none and row.threshold is none
      some(:fat(percent)) =>
        row.measure == :fat and row.threshold is some(number) and is_same_number(percent, number)
      some(:solids(percent)) =>
        row.measure == :snf and row.threshold is some(number) and is_same_number(percent, number)
      some(:litres(litres)) => row.measure == :litres and row.threshold == litres
    }
  }

  if row.measure is none and row.threshold is none { return none }
  measure = row.measure else fail Problem.half_given
  number = row.threshold else fail Problem.half_given
  match measure {
    :fat => :fat(to_percent(PercentEntry.of(number) else fail Problem.not_percent))
    :snf => :solids(to_percent(PercentEntry.of(number) else fail Problem.not_percent))
    :litres => :litres(Litres.of(number) else fail Problem.not_litres)
  }
}
