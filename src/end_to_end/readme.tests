// The example in README.md.
import server/scenarios { run_command }
import ../main { with_shoot }

const readme: [u8] = embed "../../README.md"
const example = embed "../../example/"

// As README.md sets off what's typed or printed.
fn indented(printed: Str) -> Text {
  printed.lines().map(line => if line.is_empty() { "\n" } else { "    {line}\n" }).join("")
}

test "README.md shows all that its example prints" with scenarios {
  files = example.map(((name, bytes)) => (name, bytes.utf8() else panic("the example is UTF-8")))
  with_shoot(files, () => {
    result = run_command("film --preview")
    expect result.exit_code == 0
    expect readme.contains("\n\n{indented(result.stdout)}\n")
    expect readme.contains("\n\n{indented(result.stderr)}\n")
  })
}
