// A job's figures as they're being typed, when any field may be blank or wrong.
import json { Json }
import ./factor { Factor }
import ./job { Job, max_targets }
import ./notation { volume }
import ./plan { Volume, max_volume }
import ./request { Kit, Request, Target, max_factor }
import ./search
import ./strength { Strength, Unit, read_strength }
import ./typed_number { read_volume }

pub data TypedStrength { number: Text = "", unit: Unit = :micrograms }
TypedStrength is Json

pub data TypedTarget { amount: Text = "", strength: TypedStrength = TypedStrength {} }
TypedTarget is Json

pub data Figures {
  stock_strength: TypedStrength = TypedStrength { unit: :milligrams },
  stock_volume: Text = "",
  pipette_min: Text = "",
  capacity: Text = "",
  targets: List<TypedTarget> = [TypedTarget {}, TypedTarget {}, TypedTarget {}],
} where targets.size == max_targets

Figures is Json

// A target's fields have its place in the list.
pub type Field =
  | stock_strength
  | stock_volume
  | pipette_min
  | capacity
  | amount(Size)
  | strength(Size)

pub data Fault { field: Field, reason: Text }

// Why figures don't make a job.
pub type Refusal = bad_figures | too_little_stock(needed: Int) | no_plan_found

data Wanted { amount: Volume, strength: Strength }
data Order { stock_strength: Strength, kit: Kit, wanted: List<Wanted> }

// Reads the fields one at a time. Each gives none if it's bad, and leaves a fault to say why.
data Reader { faults: List<Fault> = [] }

fn Reader.refuse(edit self, field: Field, reason: Str) { @faults.push(Fault { field, reason }) }

fn Reader.volume(edit self, field: Field, typed: Str) -> Volume? {
  tenths = read_volume(typed) catch typo {
    @refuse(
      field,
      if typo == :too_large { "The most is {volume(max_volume)}." } else { typo.advice },
    )
    return none
  }

  if tenths > 0 { return tenths }
  @refuse(field, "Enter more than 0.")
  none
}

fn Reader.strength(edit self, field: Field, typed: TypedStrength) -> Strength? {
  read_strength(typed.number, typed.unit) catch typo {
    @refuse(field, typo.advice)
    return none
  }
}

// A target is only held against figures that could be read.
fn Reader.targets(
  edit self,
  typed: [TypedTarget],
  stock: Strength?,
  capacity: Volume?,
) -> List<Wanted> {
  var found = List<Wanted>(), earlier = List<Strength>()
  for i, target in typed {
    // A blank target is left out, but there has to be one.
    if target.is_blank() and (i > 0 or not typed.all(it => it.is_blank())) { continue }
    amount = @volume(:amount(i), target.amount)
    if amount is some(tenths) and capacity is some(most) and tenths > most {
      @refuse(:amount(i), "It has to fit one tube, which holds {volume(most)}.")
    }

    given = @strength(:strength(i), target.strength) else continue
    if objection_to(given, stock, earlier) is some(reason) { @refuse(:strength(i), reason) }
    earlier.push(given)
    found.push(Wanted { amount: amount else continue, strength: given })
  }

  found
}

fn TypedTarget.is_blank(self) -> Bool { @amount.is_blank() and @strength.number.is_blank() }

fn objection_to(target: Strength, stock: Strength?, earlier: [Strength]) -> Text? {
  if earlier.has(target) { return "Another target has this strength already." }
  full = try stock
  if target >= full { return "It has to be weaker than the stock." }
  if target * max_factor >= full { return none }
  "It can be weaker than the stock by a factor of {max_factor.with_commas()} at most."
}

// Returns none if any field is bad.
fn Reader.order(edit self, figures: Figures) -> Order? {
  stock = @strength(:stock_strength, figures.stock_strength)
  vial = @volume(:stock_volume, figures.stock_volume)
  least = @volume(:pipette_min, figures.pipette_min)
  most = @volume(:capacity, figures.capacity)
  wanted = @targets(figures.targets, stock, most)
  if not @faults.is_empty() { return none }
  kit = Kit { stock_volume: try vial, pipette_min: try least, capacity: try most }
  Order { stock_strength: try stock, kit, wanted }
}

// There's one for each bad field, in the order of the form.
pub fn Figures.faults(self) -> List<Fault> {
  var reader = Reader {}
  _ = reader.order(self)
  reader.faults
}

// Fails with a Refusal.
pub fn Figures.job(self) -> Job {
  var reader = Reader {}
  Order { stock_strength, kit, wanted } = reader.order(self) else fail Refusal.bad_figures
  needed = least_stock(stock_strength, wanted)
  if needed > kit.stock_volume { fail Refusal.too_little_stock(needed) }

  // In this order and these terms, the targets equal those of a practice problem that asks the
  // same.
  targets = wanted.sorted_by(it => -it.strength).map(it => Target {
    factor: Factor { whole: stock_strength, part: it.strength }.in_lowest_terms(),
    amount: it.amount,
  })

  request = Request { kit, targets }
  working_plan = search.shortest_plan(request) else fail Refusal.no_plan_found
  Job { stock_strength, request, working_plan }
}

// The least stock, in whole tenths, that holds as much dye as the targets do.
fn least_stock(stock_strength: Strength, wanted: [Wanted]) -> Int {
  spec dye = wanted.sum(it => it.amount * it.strength)
  claim (result - 1) * stock_strength < dye <= result * stock_strength

  wanted.sum(it => it.amount * it.strength).ceil_div(stock_strength)
}
