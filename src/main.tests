// These tests run the real main on a simulated machine.
import server/scenarios { CommandResult, run_command, write_file }
import ./samples

fn with_tool(scene: fn()) {
  files = [("sky", samples.formulas_text), ("temple", samples.temple_text)]
  scenarios.run(main, autostart: false, files: files, scene)
}

fn refusal(exit_code: u8, message: Str) -> CommandResult {
  CommandResult { exit_code, stderr: "panchang: {message}\n" }
}

test "sunrises follow the temple's clock through a change" with scenarios {
  with_tool(() => {
    output = run_command("sky temple --from 2027 --list sunrises").stdout
    lines = output.lines()
    expect lines.size == 365
    expect lines[71]
      == "2027-03-13 Sat  sunrise 2027-03-13 06:34:20 EST  sunset 2027-03-13 18:23:45 EST"
    expect lines[72]
      == "2027-03-14 Sun  sunrise 2027-03-14 07:32:43 EDT  sunset 2027-03-14 19:24:49 EDT"
  })
}

test "what can't be planned is refused, with the reason" with scenarios {
  with_tool(() => {
    not_covered = refusal(1, "the formulas only cover the years 1950 to 2199")
    expect run_command("sky temple --from 1949 --to 1950 --list sunrises") == not_covered
    expect run_command("sky temple --from 2199 --to 2200 --list sunrises") == not_covered
    expect run_command("sky temple --from 2028 --to 2027 --list sunrises").exit_code == 2
    expect run_command("sky nowhere --from 2027 --list sunrises")
      == refusal(2, `"nowhere": no such file or folder`)

    write_file("north", samples.temple_text.replace("40.44", "404.4"))
    expect run_command("sky north --from 2027 --list sunrises")
      == refusal(1, `north: "latitude": must be -90 to 90`)
    write_file("tilted", samples.formulas_text.replace("23.439291", "0.409"))
    expect run_command("tilted temple --from 2027 --list sunrises")
      == refusal(1, "tilted: obliquity must stay between 20 and 27 degrees")
  })
}

test "each printed lunar day starts when the one before it ends" with scenarios {
  with_tool(() => {
    output = run_command("sky temple --from 2027 --to 2028 --list tithis").stdout
    lines = output.lines()
    expect lines[0].starts_with("2026-12-31")
      and lines[lines.size - 1][27..].starts_with("2029-01-01")
    for i in 1..lines.size { expect lines[i][..23] == lines[i - 1][27..50] }
  })
}
