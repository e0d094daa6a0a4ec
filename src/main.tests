// Runs the real main on a simulated machine. The tests in commands/, which has a file for each
// subject, share the files and helpers that are here.
import server/scenarios { CommandResult, run_command, start_command }

pub const milk_header = "date,farmer,litres,fat,clr\n"
pub const dues_header = "date,farmer,item,amount\n"
pub const terms_header = "name,kind,per_litre,measure,threshold\n"

pub const sample_chart: [u8] = embed "../sample/chart.csv"
pub const sample_milk: [u8] = embed "../sample/deliveries.csv"
pub const sample_terms: [u8] = embed "../sample/terms.csv"

// Unlike the sample's chart, this needs no repair.
const small_chart = "fat/snf,8.0,8.5\n3.0,30.00,31.00\n4.0,33.00,34.00\n"

pub const three_weeks_milk = """
  date,farmer,litres,fat,clr
  2026-12-31,RAVI,9,4.2,30
  2027-01-01,Asha,10,4.2,30
  2027-01-10,Ravi,5.25,3.5,30
  2027-01-10,Meena,4,4.2,28
  2027-01-11,Asha,8,4.2,30
  2027-01-20,Ravi,6,3.5,30
  2027-01-21,Meena,3,4.2,30
  """

const three_weeks_dues = """
  date,farmer,item,amount
  2027-01-03,asha,Advance,300
  2026-12-20,Asha,Feed,100
  2027-01-10,Ravi,"Feed, 2 bags",90.5
  2027-01-10,Ravi, Vet ,20
  2027-01-11,Ravi,Minerals,40
  2027-01-15,Om,Feed,75
  """

// The machine starts with these files, which no test overwrites. A test writes any others itself.
pub fn with_tool(scene: fn()) {
  scenarios.run(
    main,
    autostart: false,
    files: [
      ("sample-chart.csv", sample_chart),
      ("sample-milk.csv", sample_milk),
      ("sample-terms.csv", sample_terms),
      ("small-chart.csv", small_chart),
      ("three-weeks-milk.csv", three_weeks_milk),
      ("three-weeks-dues.csv", three_weeks_dues),
    ],
    scene,
  )
}

// Each of these is followed by the name of a dues file.
pub const dues_commands: List<Text> = [
  "payout small-chart.csv three-weeks-milk.csv",
  "carry small-chart.csv three-weeks-milk.csv",
  "statements small-chart.csv three-weeks-milk.csv --dues",
]

pub fn refusal(message: Str) -> CommandResult {
  CommandResult { exit_code: 2, stderr: "milk-chart: {message}\n" }
}

test "a fault in the Python module isn't blamed on the register" with scenarios {
  stderr = "milk-chart: the Python module gave no usable answer\n"
  with_tool(() => {
    old_module.OldModule.estimate_solids.answer_next(:ok([]))
    expect run_command("pay sample-chart.csv sample-milk.csv")
      == CommandResult { exit_code: 3, stderr }
  })
}

test "output that's lost is reported" with scenarios {
  with_tool(() => {
    process = start_command("audit sample-chart.csv")
    process.close_output()
    expect process.wait_for_exit(1m) == 3
  })
}
