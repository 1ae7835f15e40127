// README.md's examples, run as it shows them.
import server/scenarios { run_command }
import ../main { with_tool }
import ../samples { clinic, clinic_update }

const readme: [u8] = embed "../../README.md"

fn indented_report(plan: [u8]) -> Text {
  printed = run_command("- --by 2027-04-30", input: plan).stdout
  printed.lines().map(line => if line.is_empty() { Text("") } else { "    {line}" }).join("\n")
}

// A change to the order of the draws would change every report that users have kept.
test "the sample plan still gives the report that README.md shows" with scenarios {
  with_tool(() => {
    expect readme.contains("clinic.plan --by 2027-04-30\n{indented_report(clinic)}\n\nThe date")
  })
}

test "the weekly update still gives the report that README.md shows" with scenarios {
  with_tool(() => {
    report = indented_report(clinic_update)
    expect readme.contains("clinic-update.plan --by 2027-04-30\n{report}\n\nEach week")
  })
}

test "the plan with its scanner booked still gives the report that README.md shows" with scenarios {
  heading = "task Install scanner\n"
  plan = clinic.utf8_lossy().replace(heading, "{heading}booked 2027-04-19\n")
  with_tool(() => {
    expect readme.contains("booked.plan --by 2027-04-30\n{indented_report(plan)}\n\nA booked")
  })
}
