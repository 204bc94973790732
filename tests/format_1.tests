// Plans that were saved in format 1, which `save` still writes, and their codes. Desks keep such
// files for years, so never make these again. If a test here fails, the package has to change.
import callchain { Plan }
import ./example { example }
import ./odd_program { odd_chains }

const saved_example: [u8] = embed "format_1/example.plan"
const saved_odd_plan: [u8] = embed "format_1/odd.plan"

const odd_codes = """
  J49S-ZDSC Q02M-BJZD-T7 Q0JZ-75ZD-TD Q188-0CFE-ZDTF Q1MC-DFZD-V0 M80Z-1KZD-RZ N00S-H6ZD-S2
  N808-G0ZD-RZ NG0A-ZKZD-SC NR0V-YNZD-TX P00G-FAZD-TH P801-ECZD-RG PG03-1ZZD-SE PR0J-0SZD-SP
  MS00-Z8AR-3TZD-SP
  2F5E-ZDS6 B025-YYZD-RQ B0JE-J9ZD-S5 B188-09YM-ZDSH B1MX-R3ZD-SD 880E-MZZD-T2 9008-4AZD-S6
  980S-5CZD-SH 9G0V-AZZD-SE 9R0A-BSZD-VC A001-T6ZD-S8 A80G-V0ZD-RA AG0J-MKZD-RX AR03-NNZD-RX
  8S00-Z8A6-A9ZD-RS
  """

test "a run that builds no graph describes the example's code" {
  plan = Plan.load(saved_example)
  expect plan.describe(plan.decode("M0FJ-80DC")) == """
    in walk
      from walk at walk.src:9
      (the line above, 499 times in all)
      from main at main.src:3
    """
}

test "a numbered plan with every kind of call still reads its codes" {
  (plan, codes, chains) = (Plan.load(saved_odd_plan), odd_codes.words().list(), odd_chains())
  expect codes.size == chains.size
  for at, chain in chains {
    found = plan.decode(codes[at])
    expect found.entry == chain.entry and found.calls().list() == chain.calls
    expect callchain.release_of(codes[at]) == 9_999
  }

  expect plan.describe(plan.decode("M80Z-1KZD-RZ"))
    == "in \n  from dispatch at caf\u{e9}\n\"4\"\n  from main at main:1"
}

test "saving gives the same bytes again" {
  expect example().save() == saved_example
  expect Plan.load(saved_example).save() == saved_example
  expect Plan.load(saved_odd_plan).save() == saved_odd_plan
}
